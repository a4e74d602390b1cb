# Notes

## Open questions
- **What does the team's data look like?** The spec names no format. The program reads a table with
  one sense on each row, which any spreadsheet or dictionary tool can export.
- **Should a tentative link put two senses in one cluster?** We say no, since one language's
  homonyms would fuse unrelated meanings (Spanish *hoja* is both a leaf and a page). So a sense
  that is translated into only one language stays in a cluster of its own.
- **What makes two rows the same word?** We take it to be the same spelling in the same region.
  Two such rows with different translations are two meanings, even if the translations overlap.

## Rules that must always hold
1. Every form is shown with the spelling and the region that we recorded, and no sense is lost.
2. Two senses are linked only when their translations overlap, and the link shows every term that
   they share and no other.
3. A link is marked tentative exactly when only one language supports it.
4. A rare shared term never counts for less than a common one, and agreement in both languages
   counts for more than the same evidence in one.
5. A word with two meanings never fuses their clusters.
6. A meaning is never reported as missing for a region where we recorded it.
7. Browsing never changes our dictionary file.
