# Notes

## Open questions
- **May a choice be pointed at a pair that's put in its way?** The spec says that inserting a pair never changes where the existing choices lead, and this is taken literally. An inserted pair is either attached to a choice that led nowhere, or starts out unattached. Putting a pair between a choice and its destination is a separate request about that one choice, and the new pair's first choice then takes over the destination.
- **May two choices lead to the same pair?** They may not, so each choice has exactly one path. A variable plant can have several endings instead.

## Rules that must always hold
1. A plant stays possible until something that the path states rules it out.
2. A trait that's unknown for a plant never rules that plant out.
3. Every ending that contradicts its plant's record is flagged.
4. Inserting a pair never changes where my existing choices lead.
5. Words that the editor doesn't understand never rule a plant out.
6. The printed key sends volunteers where the editor does, and says so if it's unfinished or contradicts a record.
7. My key isn't lost, and a file that the editor can't read or didn't write is never overwritten.
