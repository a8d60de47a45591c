# Notes

## Rules that must always hold
1. A plant stays possible until something that the path states rules it out. It's never struck off by a description that its record allows, by a trait that's unknown for it, or by words that the editor doesn't understand.
2. Every ending that contradicts its plant's record is flagged. So a species file loads only if each of its traits can be stated.
3. Inserting a pair redirects no choice that already leads somewhere. Adding, changing or removing a term alters no description and no destination.
4. Each pair has at most one way in.
5. A pair that Ctrl-T writes has no overlap, and leaves no plant out.
6. A term rules out exactly the plants that its meaning does, and none while that meaning isn't recognized.
7. "Not as above" always goes by its own pair's first choice, as that now stands.
8. The printed key sends volunteers where the editor does, and says so if it's unfinished or contradicts a record.
9. My key isn't lost, and a file that the editor can't read or didn't write is never overwritten.

Where the program is known to fall short of these, "Limits" in README.md says so.

## Other rules

### The species file
- The file is read once, at the start. An ending stores its plant's name, so renaming the plant there flags the ending.
- A column that mixes numbers and words is refused, with its line. A column of states whose cells are all unknown loads under any plain heading, since no ending can contradict it.
- In a cell, a comma, a semicolon or a slash is an "or", so "2, 3" metres includes 2.5 m. A comma or a slash straight between two digits isn't, and an "and" doesn't list numbers. Months with only spaces between them are a list, though in a description they aren't recognized.
- A cell such as "pink or unknown" is as a blank one, so it doesn't make "pink" a state of its column.
- The cell "white, rarely pink" is white or pink, with or without the comma. "Rarely pink", "sometimes pink" or "sometimes pink and white" by itself allows any colour.
- In a yes-or-no column, "rarely present" or "usually yes" allows both. A cell says yes even if that's just one of its alternatives, so "present, hooked" is refused.

### Numbers and months
- A range includes its ends, and "over" and "under" don't. So 5-10 cm overlaps 10-15 cm, and "under 10" with "over 10" leaves out 10.
- Lengths convert exactly among mm, cm, m, in and ft. A description has to give the unit, and a cell may write feet as 6'.
- A number has a decimal point and at most six places. In a description "-5" is up to 5, and "Petals - 5" is 5.
- In a description, commas bring in what's between two lengths only if an "or" follows. "Not 2 or 3 m" denies all of 2-3 m, and "Up to 2 or 3 m" is up to 3 m. Weights and other units stay a list, as counts do.
- "No. of petals" and "Petal no. 5" are counts, and deny nothing. "Petal no 5" isn't recognized, unless that's the trait's name.
- A run of months over the new year is shown as one range, in the place of its first month: "june or november to january".

### Phrases and parts of the plant
- A phrase is recognized only if all its words are understood and one trait fits. It has to name the part of the plant, or follow a phrase in the same clause that does. After such a phrase, a length or a width is never the whole plant's.
- For a height, a part is one of the usual words, such as "flowers", "thorns" or "spikes", or anything that the file gives a colour, shape, length, width or diameter. One that's named only in brackets doesn't count.
- "Leaves 5 cm" is their length, even if the file has their width too. But it's then not recognized in a clause that speaks of a width, as in "leaves 1 cm, 2 cm or 3 cm wide".
- A denial reaches over an "or", so "Not woody or climbing" denies both, whether they're states or terms. "Non-woody or climbing" isn't recognized, and nor is a denial after an "or", unless it's part of a term's words.

### Lists
- A list of alternatives ends at its last "or", so "Leaves opposite or whorled, hairy" counts. It goes back from there, and takes in phrases about any trait, so "Leaves opposite, simple, hairy or downy" states nothing.
- States of one trait with just commas between them are a list too, so "Flowers white, pink, red" rules nothing out if red isn't recognized. An "or" in "5 cm or more" makes no list, nor does one in "Leaves opposite and hairy or downy".
- A part doesn't end a list if it's by itself, as in "Shrub with thorns, climber or creeper", next to the "or", or after a word such as "in" or "on". One that comes last covers the unrecognized items before it, as in "Whitish, pink or purple flowers".
- Months and numbers that are joined without an "or", as in "Flowering June and July" or "Petals 4, 5", have no opposite, just as such states haven't. A comma is an "or" only if one is written later in its list, and never after an "and" or a "with". "Flowers pink, not white" and "Leaves over 5 cm, under 10 cm" do have opposites.
- Nor has a term with such a meaning. Its denial isn't recognized, and Ctrl-T never writes it.

### Words that take a phrase back
- A recognized phrase rules out nothing if other words may take it back, as in "white, rarely pink", or if an "or" joins it to another trait, as in "stems hollow, leaves opposite or flowers white".
- An unrecognized phrase that begins with "if" or "Otherwise", as that may in a first choice, is a condition, so nothing else in its description counts.
- Unrecognized words straight after a phrase are about it, even in the next clause, unless they name another part. There "rarely", "seldom", "sometimes" or "occasionally" takes back a number, a month or a yes or no, whatever follows, so write "Leaves sometimes hairy; leaves 5 cm long". A state is taken back only by words that name another, or that have a term's words for its trait, unless a cell of its column is a denial.
- A denial may be meant for the rest of its clause. So the tendrils in "without thorns and tendrils" or "tendrils and thorns absent" rule nothing out, and nor do the stems in "without thorns and hollow stems" or a term "Prickles" in "without tendrils and prickles". "Tendrils present", "stems hollow" and a term that says something of a part, such as "Stems prickly", are safe from that.
- A bare yes-or-no trait also rules out nothing if part of its clause isn't recognized, or if it may begin a list, as in "with thorns, spines or prickles". Write "thorns present" to have it count.
- A number rules out nothing if words such as "and up" follow it, as in "Leaves 18 cm and up long". Nor does a single number if a comparison before it may be meant for it too, as for the width in "up to 10 cm long and 5 cm wide".

### Terms
- A term's words are compared as other words are, so plurals and hyphens don't matter. They're refused as recognized only if all of them are, so "Tree with one trunk" can be a term. A decimal point counts as a full stop.
- A meaning may have remarks, and may say several things of its one trait, as in "Leaves over 5 cm, under 10 cm".
- Within a longer phrase, the species file's words come before a term's, so a term "Green" isn't used in "Flowers white or green".
- A term beside "and" or "with" is a phrase of its own if the words on the other side are recognized too, as in "Woody plant with thorns" or "Shrub with leaves in pairs". It isn't recognized in "Leaves in pairs with one at the tip".
- A term's first word can't be left out once its clause has turned to another part, as in "Leaves undivided, flowers white, in pairs". Nor can a first word that denies, so "Not a climber, woody" is never the term "Not woody".
- If a term's words name no part, later phrases go by its meaning's. If that's a yes-or-no part such as thorns, they have to name their own.
- A term for a height may be a part's, as a plain height may, unless its words or its meaning say "plant" or "height".
- A remark that only says a term again takes nothing back, as in "Leaves in pairs (opposite)" or "Vine (a climber)". Any other remark is judged as it would be beside the meaning, so "Leaves longer than your hand (about 18 cm)" rules nothing out.
- A choice uses a term if the term is cyan there. "Not as above" doesn't count as a use of the first choice's terms.
- The warning for an ignored term makes `--check` exit with 1, but doesn't make the key a draft. If a file has two terms with the same words, both are ignored.

### Not as above
- "Not as above" and "Otherwise" are compared as other words are, so hyphens don't matter. As a whole first clause they never mean anything else, even with a term "As above" or a state of that name.
- Their later clauses count even if part of the first choice isn't recognized.
- A remark can take them back only if it begins with "or", or has a hedge such as "usually", or "always", "but", "also", "except" or "unless". A later clause takes them back as it would the opposite written out. If it would do so for any one trait of the first choice, all of it is taken back.

### Plants and flags
- A statement counts at the caret once the caret is past its first letter. Flags and suggestions always use the whole description.
- What a path says about one trait is taken together, so "over 5 cm" and later "under 10 cm" leave only what's between.
- A plant with several states or a range stays possible on both sides of a pair that cuts through them. That isn't an overlap, and it needs an ending on each side.
- A plant with only a general state, or only a denial, may have a state that no cell names. So "hollow" with "solid" leaves out some specimens of a plant that's "not hollow".
- Two choices overlap if no recognized trait tells them apart, even if no listed plant fits both. A pair isn't judged for overlap while either choice states nothing.

### Editing and suggestions
- An inserted pair is attached to a choice that led nowhere, or else starts out unattached. Putting a pair between a choice and its destination is a separate request, and the new pair's first choice then takes over the destination.
- Removing a pair, or pointing a choice elsewhere, leaves the pairs beyond it in the key, unattached. They're checked as if their path began there.
- The suggestion makes the larger side as small as it can, and counts a variable or unknown plant on both sides. A choice that it writes ends at once if it leaves one plant.
- Ctrl-T offers the opposite of a choice only if that makes just one statement.

### Saving and exiting
- If another program changes the key's file, the editor doesn't save over it, and says so. The file is tried again twice a second. Once that works, a rescue file is left as it was, and isn't mentioned again.
- If I've edited the key, even by a change that I undid, its file is looked at again however the editor is stopped, short of a kill. One that another program has changed is a failed save, and one that's been removed is made again.
- If another program changes the rescue file, the rescue fails, and no second one is made. One that's removed is made again.
- A key that can't be saved is written to standard output on quitting, even if it was rescued. The exit code is then 2, as it is if a file or the terminal can't be used. It's 130 after Ctrl-C, which also saves.
