# Notes

## Open questions
- **Does a list go on after its last "or"?** It's taken to end there, so "Leaves opposite or whorled, hairy" counts, as "Leaves opposite, hairy" does. The price is that "Flowers white or pink, cream" strikes off a cream flower if "cream" isn't recognized. README.md has that among its limits.

## Rules that must always hold
1. A plant stays possible until something that the path states rules it out. It's never struck off by a description that its record allows.
2. A trait that's unknown for a plant never rules that plant out.
3. Every ending that contradicts its plant's record is flagged.
4. Inserting a pair redirects no choice that already leads somewhere.
5. Words that the editor doesn't understand never rule a plant out.
6. The printed key sends volunteers where the editor does, and says so if it's unfinished or contradicts a record.
7. My key isn't lost, and a file that the editor can't read or didn't write is never overwritten.
8. Each pair has at most one way in.
9. A pair that Ctrl-T writes has no overlap, and leaves no plant out.
10. A term rules out exactly the plants that its meaning does, and none while that meaning isn't recognized.
11. Adding, changing or removing a term alters no description and no destination.
12. "Not as above" always goes by its own pair's first choice, as that now stands.
13. A key that uses neither "Not as above" nor "Otherwise" is read, flagged and printed as if the editor didn't know them.
14. Every trait of a species file that loads can be stated, so an ending that contradicts it is flagged.

## Other rules
- A plant with several states or a range stays possible on both sides of a pair that cuts through them. That isn't an overlap, and it needs an ending on each side.
- An inserted pair is attached to a choice that led nowhere, or else starts out unattached. Putting a pair between a choice and its destination is a separate request, and the new pair's first choice then takes over the destination.
- A column of states whose cells are all unknown loads under any plain heading, since no ending can contradict it.
- A plant with only a general state, or only a denial, may have a state that no cell names. So "hollow" with "solid" leaves out some specimens of a plant that's "not hollow".
- "Not woody or climbing" denies both states. "Non-woody or climbing" isn't recognized.
- A run of months over the new year is shown as one range, in the place of its first month: "june or november to january".
- In a cell, months with only spaces between them are a list. In a description they aren't recognized.
- What a path says about one trait is taken together, so "over 5 cm" and later "under 10 cm" leave only what's between.
- A range includes its ends, and "over" and "under" don't. So 5-10 cm overlaps 10-15 cm, and "under 10" with "over 10" leaves out 10.
- Lengths convert exactly among mm, cm, m, in and ft. A description has to give the unit, and a cell may write feet as 6'. A number has a decimal point and at most six places. None is negative: in a description "-5" is up to 5, and "Petals - 5" is 5.
- In a cell, a comma, a semicolon or a slash is an "or", so "2, 3" metres includes 2.5 m. In a description, commas join lengths in that way only if an "or" follows. "Not 2 or 3 m" denies all of 2-3 m. Weights and other units stay a list, as counts do.
- "No. of petals" and "Petal no. 5" are counts, and deny nothing. "Petal no 5" isn't recognized, unless that's the trait's name.
- A phrase is recognized only if all its words are understood and one trait fits. It has to name the part of the plant, or follow a phrase in the same clause that does. After such a phrase, a length or a width is never the whole plant's.
- For a height, a part is one of the usual words, such as "flowers", "thorns" or "spikes", or anything that the file gives a colour, shape, length, width or diameter. One that's named only in brackets doesn't count.
- "Leaves 5 cm" is their length, even if the file has their width too. But it's then not recognized in a clause that speaks of a width, as in "leaves 1 cm, 2 cm or 3 cm wide".
- A recognized phrase rules out nothing if other words may take it back, as in "white, rarely pink", or if an "or" joins it to another trait, as in "stems hollow, leaves opposite or flowers white".
- A list of alternatives goes back from its "or", and takes in phrases about any trait, so "Leaves opposite, simple, hairy or downy" states nothing. States of one trait with just commas between them are a list too, so "Flowers white, pink, red" rules nothing out if red isn't recognized. An "or" in "5 cm or more" makes no list, nor does one in "Leaves opposite and hairy or downy".
- A part doesn't end a list if it's by itself, as in "Shrub with thorns, climber or creeper", next to the "or", or after a word such as "in" or "on". One that comes last covers the unrecognized items before it, as in "Whitish, pink or purple flowers".
- Unrecognized words straight after a phrase are about it, even in the next clause, unless they name another part. There "rarely", "seldom", "sometimes" or "occasionally" takes back a number, a month or a yes or no, whatever follows, so write "Leaves sometimes hairy; leaves 5 cm long". A state is taken back only by words that name another, unless a cell of its column is a denial.
- A bare yes-or-no trait rules out nothing if a denial in its clause may be meant for it too, as for the tendrils in "without thorns and tendrils" or "tendrils and thorns absent". Nor does it if part of its clause isn't recognized, or if it may begin a list, as in "with thorns, spines or prickles". Write "thorns present" to have it count.
- The stems in "without thorns and hollow stems" rule nothing out. Write "stems hollow" or "stems not hollow".
- A number rules out nothing if words such as "and up" follow it, as in "Leaves 18 cm and up long". Write "18 cm or more".
- A single number rules out nothing if a comparison before it may be meant for it too, as for the width in "up to 10 cm long and 5 cm wide". "Up to 2 or 3 m" is up to 3 m.
- In a record, "white, rarely pink" is white or pink, with or without the comma. "Rarely pink", "sometimes pink" or "sometimes pink and white" by itself allows any colour. In a yes-or-no column, "rarely present" or "usually yes" allows both. A cell says yes even if that's just one of its alternatives, so "present, hooked" is refused. A column that mixes numbers and words is refused, with its line.
- A cell such as "pink or unknown" is as a blank one, so it doesn't make "pink" a state of its column. An "and" doesn't list numbers.
- A term's words are compared as other words are, so plurals and hyphens don't matter. They're refused as recognized only if all of them are, so "Tree with one trunk" can be a term. A decimal point counts as a full stop.
- A term beside "and" or "with" is a phrase of its own if the words on the other side are recognized too, as in "Woody plant with thorns" or "Shrub with leaves in pairs". It isn't recognized in "Leaves in pairs with one at the tip".
- A term's first word can't be left out once its clause has turned to another part, as in "Leaves undivided, flowers white, in pairs". Nor can a first word that denies, so "Not a climber, woody" is never the term "Not woody".
- A meaning may have remarks, and may say several things of its one trait, as in "Leaves over 5 cm, under 10 cm".
- A phrase that's recognized without terms, and isn't itself one, is read as before. So a term "Green" doesn't change "Flowers white or green".
- "Not a woody plant or climber" denies both. A denial after an "or" isn't recognized, unless it's part of a term's words.
- If a term's words name no part, later phrases go by its meaning's. If that's a yes-or-no part such as thorns, they have to name their own.
- A term's words among unrecognized ones take back a statement about its trait, as a state's name would. A remark that only says a term again takes nothing back, as in "Leaves in pairs (opposite)" or "Vine (a climber)". Any other remark is judged as it would be beside the meaning, so "Leaves longer than your hand (about 18 cm)" rules nothing out.
- A yes-or-no term rules out nothing if a "no", "without" or "absent" in its clause may be meant for it too, as for a term "Prickles" in "without tendrils and prickles". One such as "Stems prickly", which says something of a part, is safe from that.
- A term for a height may be a part's, as a plain height may, unless its words or its meaning say "plant" or "height".
- A term whose meaning joins values without an "or", such as "Flowers white and pink", has no opposite either. Its denial isn't recognized, and Ctrl-T never writes it.
- A choice uses a term if the term is cyan there.
- The warning for an ignored term makes `--check` exit with 1, but doesn't make the key a draft. If a file has two terms with the same words, both are ignored.
- "Not as above" and "Otherwise" are compared as other words are, so hyphens don't matter. As a whole first clause they never mean anything else, even with a term "As above" or a state of that name.
- "Not as above" rules nothing out if part of the first choice isn't recognized, though its later clauses still count. To have it count, put the other words in brackets or make them a term.
- Any remark may follow "Not as above", but one that makes an exception can take it back, as in "Not as above (rarely a herb)". That's a remark that begins with "or", or has a hedge such as "usually", or "always", "but", "also", "except" or "unless".
- Months and numbers that are listed without an "or", as in "Flowering June and July" or "Petals 4, 5", have no opposite, just as such states haven't. A comma is an "or" only if one is written later in its list, and never after an "and" or a "with". "Flowers pink, not white" and "Leaves over 5 cm, under 10 cm" do have opposites.
- A later clause takes "Not as above" back as it would the opposite written out, as in "Not as above; or flowers purple". If it would do so for any one trait of the first choice, all of it is taken back.
- An unrecognized "Otherwise", as in a first choice, is a condition like "if", so nothing else in its description counts.
- "Not as above" doesn't count as a use of the first choice's terms.
- A statement counts at the caret once the caret is past its first letter. Flags and suggestions always use the whole description.
- Two choices overlap if no recognized trait tells them apart, even if no listed plant fits both. A pair isn't judged for overlap while either choice states nothing.
- The suggestion makes the larger side as small as it can, and counts a variable or unknown plant on both sides. With more than eight states or months it's an estimate, which tries every range of months. A measurement or a count is only ever cut in two at one place, so nothing is suggested between "4 or 8" and "5-6". A choice that it writes ends at once if it leaves one plant.
- The opposite of a choice is offered only if that makes one statement, joins no values without an "or", and has no other words but remarks in brackets.
- Removing a pair, or pointing a choice elsewhere, leaves the pairs beyond it in the key, unattached. They're checked as if their path began there.
- An ending stores its plant's name, so renaming the plant in the species file flags the ending. That file is read once, at the start.
- If another program changes the key's file, the editor doesn't save over it, and says so. A key that can't be saved is written to standard output on quitting, with exit code 2, even if it was rescued.
- If I've edited the key, even by a change that I undid, its file is looked at again however the editor is stopped, short of a kill. One that another program has changed is a failed save, and one that's been removed is made again.
- The key's own file is tried again twice a second. Once that works, a rescue file is left as it was, and isn't mentioned again.
- If another program changes the rescue file, the rescue fails, and no second one is made. One that's removed is made again.
- The exit code is 2 if a file or the terminal can't be used, and 130 after Ctrl-C, which also saves.
