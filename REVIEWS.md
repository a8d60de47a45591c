# Reviews
Bugs 1, 2, 7 and 9 have since been fixed, and so have the cells `varies`, `n.a.`, `tbc`, `any`, `unknown.` and those that list states by "and". The rest stand.

## 2027-01-09, of 6c8cbff
Tried about 130 descriptions and 20 odd columns through `--check`, most of them where "Not as above" meets another rule, and 20,000 random keys with terms. In a real terminal, tried 14,000 random keystrokes with resizing, undo and redo, and changing a first choice. Tried a key reached through a link, one replaced while open, one in a missing folder, one with unknown fields, files cut short, and species files of up to 2,000 plants. Nothing panicked, and no key was lost or overwritten.

### Bugs, worst first
The plants are the example's unless a file is shown. In the first five, a plant is struck off by words that its record allows, against rule 1 of NOTES.md.

**1. "Not as above" after two states joined by "and" strikes off plants that have just one of them.**
- Input: 1a is `Flowers white and pink`. 1b is `Not as above`, and ends at Garlic mustard, whose flowers are only white.
- Right: 1b keeps Garlic mustard and Japanese knotweed, and the ending isn't flagged. A plain white flower isn't white and pink, so a volunteer takes 1b.
- Seen: both are gone from 1b, and "1b contradicts the record: Garlic mustard has flower colour white, but 1b says not white or pink". That steers the author to key them under 1a, where volunteers won't go and nothing is flagged.
- Likewise after `Flowers pink with white`, and after `Leaves lobed and toothed` for a plant whose leaf margin is just `toothed`. With the terms Climber ("Vine") and Woody plant ("Shrub or tree or vine"), `Otherwise` after `Climber, woody plant` strikes off every shrub and the tree.
- Ctrl-T at an empty 1b writes `Flower colour not white or pink`. A plain white flower then fits neither choice, and the pair has no warning.

**2. "And/or" between traits makes the first trait compulsory.**
- Input: `Thorns present and/or leaves compound`.
- Right: Giant hogweed, Tree of heaven and Kudzu stay, since their leaves are compound. NOTES.md says that a phrase rules out nothing if an "or" joins it to another trait, and a plain "or" does that.
- Seen: only Japanese barberry and Multiflora rose stay, and an ending at Kudzu is flagged as a contradiction.
- Likewise, `Stems hollow and/or flowers white` strikes off Multiflora rose, and `Not as above; and/or flowers purple` after `Herb` strikes off Purple loosestrife. A plant whose cell is `white and/or pink` is struck off by `Flowers white`.

**3. The first of a list of flower colours is taken for the colour of the leaves.**
- Input: `Leaves opposite, with purple, pink or white flowers`, with this file.

      Name,Leaf arrangement,Leaf colour,Flower colour
      Balsam,opposite,green,pink
      Loosestrife,opposite,green,purple
      Perilla,opposite,purple,white

- Right: all three stay, since each has opposite leaves and one of those flower colours.
- Seen: only Perilla stays, and an ending at Balsam gets "Balsam has leaf colour green, but 1a says purple".
- Likewise for `with purple and pink flowers` and `with purple, fragrant flowers`, and after `Stems hollow` in a file with a stem colour.

**4. Inches written with two apostrophes are read as feet.**
- Input: Barberry has the cell `1-2''` under `Leaf length (in)`, and `Leaves under 3 in long` ends at it.
- Right: the cell is 1 to 2 inches, as its heading says too. Or it's refused with its line, as `2-4"` is.
- Seen: the file loads with no warning, and "Barberry has leaf length 12–24 in, but 1a says under 3 in".

**5. A list after "Lacks" or "None of these" is read as its opposite.**
- Input: `Lacks thorns, hollow stems and white flowers`, or `None of these: thorns, hollow stems, white flowers`.
- Right: Purple loosestrife, Tree of heaven, Kudzu and Oriental bittersweet stay, since they have none of the three. They do stay if the list begins with "Without".
- Seen: it states that the stems are hollow, and all four are struck off.

**6. A column of Latin names that isn't headed "… name" makes a long species file unusable.**
- Input: the columns `Name,Species,Height (m),Flower colour`, with a different two-word name under `Species` for each plant. Type `Flowers` in a new key, and quit.
- Right: seconds at most. With that column headed `Latin name`, 2,000 plants take 0.03 s.
- Seen: 1.4 s for 500 plants, 10 s for 1,000 and 76 s for 2,000, which is 11 s to open and 9 s for each letter. Nothing says which column is to blame.

### For the owner to decide
These look deliberate, and all but the last can mislead a volunteer with no flag.
- **"Not as above" ignores the first choice's remarks, and any narrower words of a term.** After the example key's own `Leaves compound (in threes)`, `Otherwise` strikes off Giant hogweed and Tree of heaven. A volunteer who counts their leaflets would take it.
- **An ending that no specimen can reach isn't flagged if a trait is unknown.** 1a is `Herb with hollow stems`, 1b is `Not as above` and leads to 2, and 2a is `Stems hollow` and ends at Garlic mustard, a herb whose stem is unknown. If it's hollow it leaves at 1a, and if not it fails 2a. Rule 2 keeps the plant, where rule 3 would flag it.
- **An exception in other words doesn't take "Not as above" back.** After `Herb`, both `Not as above (includes herbs with purple flowers)` and `Not as above (if a herb, flowers purple)` strike off Purple loosestrife.
- **Each row of "Limits" in README.md does strike off a plant, as it warns.** The likeliest are `Tree or shrub with thorns` and the cell `usually hollow`. In the same way, `Leaves 5-10 cm long, up to 20 cm` is just 5-10 cm.
- **Some ordinary cells make a state of their own.** `Flowers pink` strikes off a plant with `white, pink and red`, `varies` or `n.a.`, and `Flowers white` one with `white and pink`. `Leaves alternate` strikes off `sometimes opposite or whorled`, though not `sometimes opposite`.
- **The cell `4/5` is refused in a column of counts,** though NOTES.md says that a slash in a cell is an "or".

## 2027-01-09, a second review, of 8e2b8f9
The code is as it was, so the six bugs above stand. This review looked elsewhere, at about 250 descriptions, mostly lists, conditions and comparisons, and about 100 species files with odd headings, separators and encodings. It had Ctrl-T write keys for 300 random files, and they had no mistake or warning, nor a first pair less even than a search of every split within the limits in NOTES.md. It also tried two editors on one key, bursts of keys through the dialogs, a dangling link, piped files, the page with long and wide text, and chains of up to 300 "Not as above", which were checked in under a second. Nothing panicked, and no saved key was lost.

### Bugs, worst first
The plants are the example's unless a file is shown.

**7. A list of states strikes off plants that fit its unrecognized items.**
- Input: `Shrub, climber or creeper`, ending at Kudzu.
- Right: it rules nothing out, as `Shrub or climber` does. It's a list of alternatives, and by rule 5 of NOTES.md, words that aren't understood never rule a plant out.
- Seen: only the shrubs stay, and "Kudzu has habit vine, but 1a says shrub". Likewise, `Leaves simple, trifoliate or pinnate` strikes off every plant with compound leaves.
- It also happens if the first item is the unrecognized one. `Flowers whitish, pink or purple` strikes off Garlic mustard, though `Flowers purple, pink or whitish` rules nothing out.
- It needs no unusual word. With this file, `Flowers white, pink or red` strikes off Balsam and Rose, and `Flowers white or pink` doesn't.

      Name,Flower colour
      Balsam,pale pink
      Rose,dark pink
      Knotweed,white

**8. "Over" before a range makes the range's top an upper limit.**
- Input: `Taller than 2-3 m`, ending at Tree of heaven, which is 6-25 m.
- Right: the tree stays, since it's taller than either number. Or the phrase isn't recognized, as `At least 2-3 m tall` and `Leaves less than 5-10 cm` aren't.
- Seen: "Tree of heaven has height 6–25 m, but 1a says over 2 to 3 m". `Leaves longer than 5-10 cm` strikes off Giant hogweed, whose leaves are the longest. A height cell of `>2-3` is struck off by `Over 5 m tall`.

**9. Some plain headings make a column that can't be stated, so a backwards key is printed as finished.**
- Input: this file, with 1a `Over 10 ft tall` ending at Mustard, and 1b `Up to 10 ft tall` ending at Tree of heaven.

      Name,Height (ft.)
      Mustard,1-3
      Tree of heaven,20-80

- Right: both endings are mistakes and the page says DRAFT, as with the heading `Height (ft)`. Or the heading is refused with its line.
- Seen: the file loads, and F3 shows "1–3 ft. or 20–80 ft.". The descriptions aren't recognized, even with `ft.` in them, and the editor says "No trait in the species file divides these plants". Each ending gets only the warning that it doesn't rule out the other plant, and the page has no DRAFT.
- Likewise for `Leaf length (in.)` and `Height (in metres)`. With a yes-or-no column headed `Thorns present`, none of `Thorns present`, `Thorns absent`, `With thorns` and `No thorns` is recognized.

**10. A condition is dropped unless its phrase begins with "if".**
- Input: `Herb or shrub, but if a shrub, with thorns`, ending at Garlic mustard, a herb.
- Right: the herbs stay, since only a shrub needs thorns. They do stay with `Herb or shrub; if a shrub, with thorns`.
- Seen: all six herbs are struck off, and "Garlic mustard has thorns absent, but 1a says present".
- Likewise for `and if a shrub`, `Herb or shrub; in shrubs, thorns present` and `Herb or shrub; thorns present (if a shrub)`.

**11. Ctrl-T leaves the unit out of a yes-or-no heading, and the page has it that way.**
- Input: Ctrl-T in a new key, with this file.

      Name,Taller than 2 m
      Tree of heaven,yes
      Garlic mustard,no

- Right: the choices say 2 m, since a volunteer can't otherwise tell metres from feet.
- Seen: the finished page has "Taller than 2 present" and "Taller than 2 absent", and `--check` exits with 0.

**12. Words about one part of the plant are taken for another part that a heading names.**
- Input: `Purple, hollow stems`, with the columns `Stem` and `Bloom colour`, and a plant that's `hollow` and `white`.
- Right: it stays, since it's the stems that are purple. It does stay if the heading is `Flower colour`.
- Seen: it's struck off for its bloom colour. Likewise with `Corolla colour` and `Flowerhead colour`, and for `Simple, alternate leaves` with a column `Inflorescence` that has the state `simple`.
- The other way round, `Flowers under 2 cm` strikes off a plant whose `Flower spike (cm)` is 10-40, and `Plant with over 20 flowers` one whose `Flower parts` is 5.

**13. "Or both" and "Any of" make a trait compulsory.** This is akin to bugs 2 and 5.
- Input: `Thorns present, stems hollow or both`, ending at Japanese knotweed, which is hollow.
- Right: it stays, as it does if there's a comma before "or both".
- Seen: "Japanese knotweed has thorns absent, but 1a says present". And `Any of: thorns, hollow stems, white flowers` strikes off Multiflora rose, which has two of them, for its solid stem.

**14. A line break or an invisible character in a cell changes its state, with no warning.**
- Input: `Flowers white`, where Balsam's cell has `white` and `pink` on two lines, as a spreadsheet allows, and another plant's is `white`.
- Right: Balsam stays, or the cell is refused with its line.
- Seen: "Balsam has flower colour white pink, but 1a says white".
- A cell of `pink` with a zero-width space (U+200B) after it, as pasted from a web page, gets "has flower colour pink, but 1a says pink" if another cell is plain `pink`. A soft hyphen (U+00AD) inside the word does the same.

### For the owner to decide
- **Undo can't bring back words that were typed and erased in one visit to a choice.** Type a description and press Ctrl-U by accident, and neither Ctrl-Z nor Ctrl-Y restores it.
- **A term whose words name no part keeps its meaning after another part.** With "In pairs" for "Leaves opposite", `Flowers white, in pairs` strikes off every plant with alternate leaves.
- **A prefix in brackets is a remark.** Floras write `Leaves (bi)pinnate` and `Leaves (ob)ovate` to mean either form, and those strike off `bipinnate` and `obovate`.
- **A measurement goes with the last part that was named.** `Leaves compound with 5 leaflets, 10-20 cm long` is the leaflets' length, if the file has one.
- **More cells that a reader would take differently.** `June...August` leaves out July, and `up to 2 m or 3 m` leaves out 2.5 m, though `up to 2 or 3` doesn't. `hollow when old` is struck off by `Stems hollow`, and `tbc`, `any` and `unknown.` by any colour that another plant has.
