# Notes

## Open questions
None.

## Rules that must always hold
1. Every form is shown with the spelling and the region that we recorded, and no sense is lost.
2. Two senses are linked only when their translations overlap, and the link shows every term that
   they share and no other.
3. A link is marked tentative exactly when only one language supports it.
4. A rare shared term never counts for less than a common one, and agreement in both languages
   counts for more than the same evidence in one.
5. A word with two meanings never fuses their clusters. A word is one spelling in one region, and its
   senses stay apart even if their translations overlap.
6. A meaning is never reported as missing for a region where we recorded it, however many languages
   it was translated into.
7. A meaning with both languages is always named by a pair of translations that some sense lists
   first.
8. Browsing never changes our dictionary file.
9. A quote that's left open never hides a row: each row loads, or the file is refused.
10. "Also means" never gives a word another region's meaning without naming that region.

## Other rules
- A row gives one sense for each of its regions. An exact repeat of a sense counts once, and blank
  rows are skipped. Spaces around a cell are dropped.
- The program stops with the reason and exit code 1 if one of the four columns is missing or repeated,
  a row has no form or the wrong number of cells, or the text isn't UTF-8. Nothing is loaded in part.
- It also stops at a ditto mark (`"` alone in a cell) in any column, which would hide the rows below.
- A file with no rows is refused for an open quote if a heading has several lines, and there are three
  or more separators from that heading on. They may be a row that the quote took in.
- The headings may also be *runasimi*, *variedad*, *español* and *inglés*, in any case.
- Forms, regions and translations are compared without regard to extra spaces, the shape of an
  apostrophe, or marks that can't be seen, such as soft hyphens.
- Region names that differ only in capitals or accents are one region. Regions have no hierarchy,
  and a sense with no region fills no region's gap. A name that's only an accent is still a region.
- Terms ignore capitals, punctuation and a leading article or *to*. Accents count, and words aren't
  stemmed, so *papa*, *papá* and *papas* all differ. The translation *1,000* is compared and named as
  *1 000*, like *1.000*, so *1* is a word in it, though never a whole translation.
- A leading article or *to* is kept when nothing but notes follows it, as in *to (direction)*. *to (be)
  born*, *(to) eat* and *(the sun)* lose theirs.
- A note in parentheses is part of its translation, so *hermano (de mujer)* and *hermano (de varón)*
  are related but separate meanings.
- Filler words such as *de*, *of* and *kind* are only evidence when they're a whole translation.
- Senses in different regions with the same spelling and the same translations, in the same order,
  are one meaning. Having no region counts as a region of its own. If a region repeats such a sense,
  as with *unu* and *Unu*, its first goes with the other regions' first, and its second with their
  second. Otherwise a tentative link joins no cluster.
- A sense that fits two clusters joins the one whose pair of translations is rarer. If several
  senses of one word fit a cluster, the one with the fewest other translations gets the first try.
- A meaning with both languages is recorded for a region if a sense from there has a Spanish and an
  English translation that all the meaning's senses share, each listing at least one of them first.
  No sense needs to list both of them first.
- A sense with only one language also fills that gap, if it's spelled like one of the meaning's senses,
  and has the meaning's name in that language as a whole translation. Spellings are compared as for one
  word, not as the search does. It doesn't join the meaning, and its link stays tentative. No other
  tentative link fills such a gap.
- A meaning with one language is recorded wherever a sense has its first translation, whole and in
  that language. One with no translation is recorded wherever its spelling has an untranslated sense.
- A search only forgives another spelling system in a whole form, so *cocha* finds *qucha* but not
  *mama qucha*.
- The line "Not yet recorded for" ends in … if its regions don't fit. The filters have them all.
- In "also means", a meaning that has no sense with this spelling in the word's own region is followed,
  in parentheses, by the regions where it does have one. They're named and ordered as in the filters,
  with "no region" last. Having no region counts as a region of its own.
- An "also means" that has such a meaning wraps, to at most a sixth of the screen. If that isn't enough,
  it ends in … after the last meaning that fits with all its regions. `o` still visits them all.
- Meanings are listed by their Spanish names, search results by how well they fit, and a region's
  gaps by how many other regions have the meaning.
- A region filter narrows the list of meanings. An opened meaning still shows every region, and a
  gap opens on the closest word from its region, if one is linked.
