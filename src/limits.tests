// Keeps "Limits" in README.md true.
import ./samples { listed_in }

test "each of README.md's limits strikes a plant off, and what it says to write instead doesn't" {
  thorny = "Name,Habit,Thorns,Leaf arrangement\nA,tree,no,alternate\nB,shrub,yes,alternate\n"
  varied = "Name,Flower colour,Petals\nA,white,5\nB,pink,3\n"
  for (file, limited, instead) in [
    (thorny, "Tree or shrub with thorns", "Tree or shrub"),
    (thorny, "Leaves alternate, without thorns", "Leaves alternate; leaves without thorns"),
    (thorny, "Shrub with thorns or climber", "Shrub or climber"),
    (varied, "Flowers white, cream", "Flowers white or cream"),
    (varied, "Flowers white or pink, white", "Flowers white or pink"),
    (varied, "Petals 3-5, 5-7", "Petals 3-5 or 5-7"),
  ] {
    expect listed_in(file, limited) is ["A" | "B"] and listed_in(file, instead) == ["A", "B"]
  }

  for (heading, other, text, limited, instead) in [
    ("Leaf shape", "5-lobed", "Leaves not 5-lobed", "3-5 lobed", "3-lobed/4-lobed/5-lobed"),
    ("Stem", "solid", "Stems hollow", "usually not hollow", "solid, rarely hollow"),
    ("Height (m)", "9", "1.5 m tall", "1-2; 30-50 cm", "1-2 m; 30-50 cm"),
  ] {
    file = "Name,{heading}\nA,\"#\"\nB,{other}\n"
    expect listed_in(file.replace("#", limited), text) == []
    expect listed_in(file.replace("#", instead), text) == ["A"]
  }
}
