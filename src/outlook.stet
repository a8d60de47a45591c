// What's known at the caret.
import ./draft { Draft }
import ./profile { could_be }

pub data Outlook {
  // These are positions among the plants.
  possible: List<Size>,
  // What's been stated so far.
  gathered: profile.Profile,
}

pub fn Outlook.new(written: Draft, choice: Size, caret: Size) -> Outlook {
  claim every at, plant in written.flora.plants {
    result.possible.has(at) == could_be(plant, written.stated_at(choice, caret))
  }

  statements = written.stated_at(choice, caret)
  Outlook {
    possible: profile.possible_plants(written.flora.plants, statements),
    gathered: profile.gather(statements),
  }
}
