# Reviews

## 2027-01-09, of 6c8cbff
Tried about 130 descriptions and 20 odd columns through `--check`, most of them where "Not as above" meets another rule, and 20,000 random keys with terms. In a real terminal, tried 14,000 random keystrokes with resizing, undo and redo, and changing a first choice. Tried a key reached through a link, one replaced while open, one in a missing folder, one with unknown fields, files cut short, and species files of up to 2,000 plants. Nothing panicked, and no key was lost or overwritten.

### Bugs, worst first
The plants are the example's unless a file is shown. In the first five, a plant is struck off by words that its record allows, against rule 1 of NOTES.md.

**1. "Not as above" after two states joined by "and" strikes off plants that have just one of them.**
- Input: 1a is `Flowers white and pink`. 1b is `Not as above`, and ends at Garlic mustard, whose flowers are only white.
- Right: 1b keeps Garlic mustard and Japanese knotweed, and the ending isn't flagged. A plain white flower isn't white and pink, so a volunteer takes 1b.
- Seen: both are gone from 1b, and "1b contradicts the record: Garlic mustard has flower colour white, but 1b says not white or pink". That steers the author to key them under 1a, where volunteers won't go and nothing is flagged.
- Likewise after `Flowers pink with white`, and after `Leaves lobed and toothed` for a plant whose leaf margin is just `toothed`. With the terms Climber ("Vine") and Woody plant ("Shrub or tree or vine"), `Otherwise` after `Climber, woody plant` strikes off every shrub and the tree.
- Ctrl-T at an empty 1b writes `Flower colour not white or pink`. A plain white flower then fits neither choice, and the pair has no warning.

**2. "And/or" between traits makes the first trait compulsory.**
- Input: `Thorns present and/or leaves compound`.
- Right: Giant hogweed, Tree of heaven and Kudzu stay, since their leaves are compound. NOTES.md says that a phrase rules out nothing if an "or" joins it to another trait, and a plain "or" does that.
- Seen: only Japanese barberry and Multiflora rose stay, and an ending at Kudzu is flagged as a contradiction.
- Likewise, `Stems hollow and/or flowers white` strikes off Multiflora rose, and `Not as above; and/or flowers purple` after `Herb` strikes off Purple loosestrife. A plant whose cell is `white and/or pink` is struck off by `Flowers white`.

**3. The first of a list of flower colours is taken for the colour of the leaves.**
- Input: `Leaves opposite, with purple, pink or white flowers`, with this file.

      Name,Leaf arrangement,Leaf colour,Flower colour
      Balsam,opposite,green,pink
      Loosestrife,opposite,green,purple
      Perilla,opposite,purple,white

- Right: all three stay, since each has opposite leaves and one of those flower colours.
- Seen: only Perilla stays, and an ending at Balsam gets "Balsam has leaf colour green, but 1a says purple".
- Likewise for `with purple and pink flowers` and `with purple, fragrant flowers`, and after `Stems hollow` in a file with a stem colour.

**4. Inches written with two apostrophes are read as feet.**
- Input: Barberry has the cell `1-2''` under `Leaf length (in)`, and `Leaves under 3 in long` ends at it.
- Right: the cell is 1 to 2 inches, as its heading says too. Or it's refused with its line, as `2-4"` is.
- Seen: the file loads with no warning, and "Barberry has leaf length 12–24 in, but 1a says under 3 in".

**5. A list after "Lacks" or "None of these" is read as its opposite.**
- Input: `Lacks thorns, hollow stems and white flowers`, or `None of these: thorns, hollow stems, white flowers`.
- Right: Purple loosestrife, Tree of heaven, Kudzu and Oriental bittersweet stay, since they have none of the three. They do stay if the list begins with "Without".
- Seen: it states that the stems are hollow, and all four are struck off.

**6. A column of Latin names that isn't headed "… name" makes a long species file unusable.**
- Input: the columns `Name,Species,Height (m),Flower colour`, with a different two-word name under `Species` for each plant. Type `Flowers` in a new key, and quit.
- Right: seconds at most. With that column headed `Latin name`, 2,000 plants take 0.03 s.
- Seen: 1.4 s for 500 plants, 10 s for 1,000 and 76 s for 2,000, which is 11 s to open and 9 s for each letter. Nothing says which column is to blame.

### For the owner to decide
These look deliberate, and all but the last can mislead a volunteer with no flag.
- **"Not as above" ignores the first choice's remarks, and any narrower words of a term.** After the example key's own `Leaves compound (in threes)`, `Otherwise` strikes off Giant hogweed and Tree of heaven. A volunteer who counts their leaflets would take it.
- **An ending that no specimen can reach isn't flagged if a trait is unknown.** 1a is `Herb with hollow stems`, 1b is `Not as above` and leads to 2, and 2a is `Stems hollow` and ends at Garlic mustard, a herb whose stem is unknown. If it's hollow it leaves at 1a, and if not it fails 2a. Rule 2 keeps the plant, where rule 3 would flag it.
- **An exception in other words doesn't take "Not as above" back.** After `Herb`, both `Not as above (includes herbs with purple flowers)` and `Not as above (if a herb, flowers purple)` strike off Purple loosestrife.
- **Each row of "Limits" in README.md does strike off a plant, as it warns.** The likeliest are `Tree or shrub with thorns` and the cell `usually hollow`. In the same way, `Leaves 5-10 cm long, up to 20 cm` is just 5-10 cm.
- **Some ordinary cells make a state of their own.** `Flowers pink` strikes off a plant with `white, pink and red`, `varies` or `n.a.`, and `Flowers white` one with `white and pink`. `Leaves alternate` strikes off `sometimes opposite or whorled`, though not `sometimes opposite`.
- **The cell `4/5` is refused in a column of counts,** though NOTES.md says that a slash in a cell is an "or".
