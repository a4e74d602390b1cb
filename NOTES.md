# Notes

## Open questions
None.

## Rules that must always hold
1. No sense is lost, and every form keeps the spelling and the region that we recorded, on the screens
   and in a saved list. The screens show a line break as "; ".
2. Two senses are linked only when their translations overlap, and the link shows every term that
   they share and no other.
3. A link is marked tentative exactly when only one language supports it.
4. A rare shared term never counts for less than a common one, and agreement in both languages
   counts for more than the same evidence in one.
5. A word with two meanings never fuses their clusters. A word is one spelling in one region, and its
   senses stay apart even if their translations overlap.
6. A meaning is never reported as missing for a region where we recorded it, however many languages
   it was translated into. An editor's "different" outranks this, but never for the meaning's own senses.
7. A meaning with both languages is always named by a pair of translations that some sense lists
   first.
8. The program writes only the file of decisions, and lists in the current folder. It never changes our
   dictionary, saving a list never changes a file that isn't a list, and browsing alone writes nothing.
9. A quote that's left open never hides a row: each row loads, or the file is refused.
10. "Also means" never gives a word another region's meaning without naming that region.
11. Every decision that isn't set aside holds: "same" senses are in one meaning, and "different" ones
    never are. Twins always stay together.
12. A decision that was shown is never lost until it's withdrawn, even if the program is killed.
13. A saved list has exactly the meanings that the screen lists, in the same order.
14. Translations that differ by a symbol are never taken for the same translation.

## Other rules

### Reading a dictionary
- An exact repeat of a sense counts once, and blank rows are skipped. Spaces around a cell are dropped.
- A dictionary is refused if one of the four columns is missing or repeated, a row has no form or the
  wrong number of cells, or the text isn't UTF-8. Nothing is loaded in part.
- In the four columns, a cell with only ", “, ” or 〃 is refused as a ditto mark, however it's quoted. In
  any other, only a bare `"` is, since it opens a quote. A cell that's taken for an open quote is refused
  in any column. Both messages give the line where the row starts.
- A bare `"` is refused as a bad quote or the wrong number of cells, and not as a ditto mark, if its row
  can't be read even with the mark taken for a cell. A stray CR above it can have that effect too.
- A file with no rows is refused for an open quote if a heading has several lines, and there are three
  or more separators from that heading on. They may be a row that the quote took in.
- The headings may also be *runasimi*, *variedad*, *español* and *inglés*, in any case.
- Nothing separates regions or translations inside a note in parentheses, and nor does a comma with a digit
  directly on each side. A form of several lines is one form, and a saved decision keeps its line breaks.

### Terms, meanings and gaps
- Forms, regions and translations are compared without regard to extra spaces, the shape of an
  apostrophe, or marks that can't be seen, such as soft hyphens.
- Region names that differ only in capitals or accents are one region. Regions have no hierarchy,
  and a sense with no region fills no region's gap. A name that's only an accent is still a region.
- Terms ignore capitals, punctuation and a leading article or *to*. Accents count, and words aren't
  stemmed, so *papa*, *papá* and *papas* all differ. The translation *1,000* is compared and named as
  *1 000*, like *1.000*, so *1* is a word in it, though never a whole translation.
- A leading article or *to* is kept when nothing but notes follows it, as in *to (direction)*. *to (be)
  born*, *(to) eat* and *(the sun)* lose theirs.
- A note in parentheses is part of its translation, so *hermano (de mujer)* and *hermano (de varón)*
  are related but separate meanings.
- A term's points are rounded down, but never to 0, before they're doubled.
- Filler words such as *de*, *of* and *kind* are only evidence when they're a whole translation.
- A symbol or a numeric sign, such as ♂, + or ½, is a word of its own, and a filler. That's any character
  of Unicode's classes S, Nl and No, but for the shapes of an apostrophe. A combining mark stays with its
  symbol. Being a word, a symbol lets a leading article be dropped, so *A+* is *+* in English.
- Having no region counts as a region of its own, in grouping and in "also means".
- If a region repeats a sense that other regions have too, as with *unu* and *Unu*, its first goes with
  their first, and its second with their second.
- A sense that fits two clusters joins the one whose pair of translations is rarer. If several
  senses of one word fit a cluster, the one with the fewest other translations gets the first try.
- A meaning with both languages is recorded for a region if a sense from there has a Spanish and an
  English translation that all the meaning's senses share, each listing at least one of them first.
  No sense needs to list both of them first.
- A sense with only one language also fills that gap, if it's spelled like one of the meaning's senses,
  and has the meaning's name in that language as a whole translation. Spellings are compared as for one
  word, not as the search does. No other sense with only one language fills it.
- A meaning with one language is recorded wherever a sense has its first translation, whole and in
  that language. One with no translation is recorded wherever its spelling has an untranslated sense.

### The screens
- A search only forgives another spelling system in a whole form, so *cocha* finds *qucha* but not
  *mama qucha*.
- A search forgives symbols as it does accents, so *hermano ♀* finds *hermano (♂)* too, further down. One
  for symbols alone finds the translations that have them.
- The line "Not yet recorded for" ends in … if its regions don't fit. The filters have them all.
- The regions in "also means" are in parentheses, named and ordered as in the filters, with "no region" last.
- An "also means" that names any regions wraps, to at most a sixth of the screen. If that isn't enough,
  it ends in … after the last meaning that fits with all its regions. `o` still visits them all.
- Meanings are listed by their Spanish names, search results by how well they fit, and a region's
  gaps by how many other regions have the meaning.
- A region filter narrows the list of meanings. An opened meaning still shows every region, and a
  gap opens on the closest word from its region, if one is linked.

### Decisions
- A meaning that a decision has joined or split isn't grouped or named again by the rules above, and
  they fill none of its gaps afresh.
- "Same" keeps the name of the opened word's meaning, unless the other name has more languages. Whatever
  filled a gap of either fills it for the whole. Within one meaning, it only confirms that.
- A joined meaning gains nothing that filled neither part's gap. After *yaku* (agua · water) and *unu*
  (agua · —) are joined, `unu,Junín,,water` leaves the gap for Junín open until it's decided to be the
  same too, though it's now spelled like one of the meaning's senses.
- What a "different" takes out is named by its first translations, and recorded only for its own regions.
  The rest keep their name, and what filled their gaps. Between two meanings, it only changes their gaps.
- A sense doesn't fill a gap again when the word that it's different from leaves the meaning. Once
  *qiwa* and then *ichu* are taken out of *uqsha*'s meaning, *qiwa* doesn't fill its gaps, though it was
  only compared with *ichu*.
- Twins' translations have to be in the same order.
- The reason for refusing a decision stays on the screen until the selection moves.
- A decision is about its own two senses. The same one about a twin is a new decision, and only the
  two senses' rows are marked, with ✓ or ✗. No score changes.
- A sense that's only listed because it was decided to be different comes last, with no score.
- If a withdrawal takes the selected word out of the list, the first link is selected. The search stays
  on the meaning that has the same sense, or else at the same place in its list.
- At the start, and after a withdrawal, the decisions are applied in order. One is set aside if no sense
  has exactly the four values that it gives, or if it would now be refused.
- The file of decisions is a UTF-8 table, the oldest first. Its headings are
  `decision,form_1,region_1,spanish_1,english_1,form_2,region_2,spanish_2,english_2`, and a row is like
  `same,laqhi,Cochabamba,hoja,,raphi,Cusco,hoja,leaf`. A missing or empty file has no decisions. One that
  isn't such a table stops the program, with the reason, the line and exit code 1.
- Each decision is saved before it's shown. If the file can't be saved, or someone else has changed it, the
  screen says so and nothing changes.
- Cells in the file of decisions are compared exactly, spaces and all. A byte-order mark, CR LF and
  blank lines are accepted, and a save writes the whole table again without them.
- A row that repeats an earlier one is listed, and has to be withdrawn too. A "different" that names
  one sense twice is set aside.
- A cell of several lines in that file is refused as an open quote if it has eight commas or more, and
  a later line of it starts with `same,` or `different,`. It loads if every cell of its row is in
  quotes, which is how the program saves such a row.
- The file is refused as a link if any link on the way to it is a `.csv` in the current folder, unless
  they end at another one there. That's so whether or not the file or its folder has been made.
- The file has changed if its bytes have, or if it has appeared or gone. Nothing more can then be
  decided or withdrawn until the program is started again, or the file is put back.
- A save of the decisions, or of a list, waits up to five seconds for another program's save of that
  file, and then says that it can't.

### Saved lists
- Ctrl-S only saves under "Not yet recorded for" a region, and not while the filters, a meaning or the list
  of decisions is open.
- A list is named for its region, with `-` for any `/`. A line break stays in the name, though the screen
  shows "; " there too.
- A file is an earlier list if its bytes, up to the first LF or its end, are exactly the headings. So an
  empty file isn't, and nor is a list that a spreadsheet has given a byte-order mark or CR LF.
- A list is also refused if its name is that of the dictionary or the file of decisions in use (rules 8
  and 12), even one that hasn't been made yet, through any links, or if it's a symbolic link itself.
- A list is UTF-8 with no byte-order mark, and its rows end in LF. If it can't be saved, any earlier list
  stays whole.
- What the screen says of a save stays until the search, filter or selection changes, or a decision is
  made or withdrawn, since that may change the list. It's still there after a look at a meaning.
