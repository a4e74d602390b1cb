# Reviews

## 2027-01-09, at 3eb26e1
Everything here was tried in the built program, through a terminal. These found nothing:
- 3,000 drawn dictionaries with drawn decisions. Each region's saved list had the meanings, names and
  senses that a separate model of NOTES.md gives.
- 1,000 dictionaries with odd characters in their cells, with each of the three separators. In the 836
  that loaded, forms kept their spelling in a list, and a decision still applied after a restart. The
  rest were refused for an open quote or a ditto mark.
- 300 runs of 400 random keys, on screens from 12 by 5 to 200 by 50. None panicked or hung.
- Odd region names, such as `..`, `../up` and `*`. A pipe, a folder or a hard link to the dictionary in a
  list's way. A list given as the dictionary or the decisions, and two programs on one file of decisions.
- Up to 100,000 senses, with 500 regions, long definitions or one huge meaning. The slowest took about
  3 seconds to load, save a list and decide.

Dictionaries below have the headings `quechua,region,spanish,english`.

### Bugs, worst first
**1. A ditto mark that's saved as a spreadsheet would save it loads as data, and opens false gaps.** A cell
that holds only `"` is written `""""` in a table:

    unu,Cusco,agua,water
    nina,"""",fuego,fire
    yaku,Puno,agua,water

- Right: stop with exit code 1 and line 3, as it does when the mark is typed bare. NOTES.md says that it
  stops at "`"` alone in a cell" in any column. This mark hides no rows, but it isn't a region either.
- Seen: it loads with no warning. The filters have a region named `"`, and "agua · water" is not yet
  recorded for it. "fuego · fire" is not yet recorded for Cusco, and `Cusco.csv` sends the team to collect
  it. Likewise `"""",Cusco,mes,month` gives a word spelled `"`, and `quilla,Puno,"""",""""` gives "— · —".

**2. A list can take the name of the file of decisions, through a link.** In an empty folder, run
`ln -s Cusco.csv dec.csv`, start on the sample with `dec.csv` as the file of decisions, and save Cusco's gaps.
- Right: "Not saved", as when `Cusco.csv` is named directly. NOTES.md refuses the file of decisions in use,
  "even one that hasn't been made yet".
- Seen: "5 meanings were saved to Cusco.csv". `j` then says that the file has changed, and to restart. The
  restart exits with code 1, for the wrong headings. No decision is lost, since there were none.

**3. No list can be saved once the dictionary's folder has moved, and the reason is wrong.** Start on
`data/d.csv`, with `unu,Cusco,agua,water` and `killa,Puno,luna,moon`. Rename or remove `data`, and save
Cusco's gaps.
- Right: `Cusco.csv` is saved, as it is when only `d.csv` is renamed. The list is on the screen, the
  current folder can be written, and nothing is in the way.
- Seen: `Not saved: "data/d.csv": access is denied.`, and no file.

### For the owner to decide
README.md or NOTES.md names each of these, and each could hurt a user.
1. **Should Ctrl-S replace a file that isn't a list?** It does, with no warning and no way back. Each of
   these was lost to Cusco's list when it was named `Cusco.csv`:
   - another dictionary in the folder, as a team with a file for each region would have
   - a file of decisions, when the program was started without it
   - the dictionary in use, when it came through a pipe, as in `<(cat Cusco.csv)`, or was given that name
     after the start. Rule 8 says that the dictionary is never changed.
2. **Should two regions share one list?** Saving *Junín-Pasco*'s gaps replaced *Junín/Pasco*'s, and nothing
   in the file says whose it is.
3. **Should a `.csv` in the current folder that links elsewhere be refused?** This is the open question
   in NOTES.md. Even a link to `data/d.csv` is, as the dictionary or the decisions. The message says to
   change package.stet, and not to give the real path.
4. **Is the limit on open quotes still acceptable?** The rows `pukyu,Cusco,"ojo de agua` and
   `tuqu,Puno,tubo de 2",pipe` load as one, with no warning. *tuqu* is lost, and *pukyu* means "pipe".

## 2027-01-09, at b332b9f
A second look at the same code, where the first didn't go, again in the built program. These found nothing:
- 400 runs of 60 random keys and pastes, half of them with clicks and the wheel. Each gave the same screen
  and files whether it was typed slowly or all at once. None had a panic, even one that the screen recovers from.
- Resizing, and four signals. A file of decisions that's behind links, has an odd name, loses its folder or
  meets a limit on file size. A dictionary that's replaced or removed while in use.
- Dictionaries that are cut short inside a quote, in UTF-16 or Latin-1, or have mixed line endings, stray
  quotes or terminal escapes.
- 100,000 senses with 20,000 decisions, where deciding took 1.2 seconds. A note that 100,000 senses share, a
  form with 50,000 meanings, 40 translations in each cell, and a paste of 160 KB. Each load took under 3 seconds.

Files that the user may not write weren't tried, since this ran as root. Dictionaries below have the headings
`quechua,region,spanish,english`.

### Bugs, worst first
**1. Translations that differ by a symbol become one meaning, which hides gaps.** Kin terms may mark the
speaker's sex with ♂ and ♀:

    wawqi,Cusco,hermano (♂),brother (♂)
    turi,Puno,hermano (♀),brother (♀)

- Right: two related meanings, each missing for one region, as with `(m)` and `(f)`. NOTES.md says that a
  note is part of its translation, with these very brothers as its example. It lets terms ignore capitals,
  punctuation and a leading article, and these signs are none of those.
- Seen: one meaning, "hermano · brother", that's "Recorded for every region". The link says "same meaning",
  with *hermano* as a whole translation of both. With `wawqi` in `Cusco; Puno` and `turi` in Cusco alone,
  `Puno.csv` has no rows, so nobody is sent to collect *turi*.
- Likewise `kuskan pacha,Cusco,½ hora,½ hour` joins `uras,Puno,hora,hour`, and `kuskan,Cusco,½,½` is "— · —".

**2. A region that's only an invisible mark becomes a region with no name.** Here `<U+200B>` is a zero-width
space, as text that's pasted from a web page can have:

    unu,Cusco,agua,water
    nina,<U+200B>,fuego,fire

- Right: *nina* has no region, and "agua · water" is recorded for every region. NOTES.md compares regions
  without regard to marks that can't be seen. Its exception is an accent, which can be.
- Seen: "agua · water" is "Not yet recorded for", and then nothing. The filters have a blank region, whose
  list is "saved to .csv". `Cusco;<U+200B>` gives an extra sense in that region, and a soft hyphen gives a
  second blank region. A row with only that mark, as its form, loads as a blank word.

**3. A line break in a form is shown as a question mark.** The row is `"unu⏎yaku",Cusco,agua,water`, where ⏎
is a line break, as when two variants are typed in one cell.
- Right: both lines, with a break or a separator between them, as for a translation. README.md allows a cell
  of several lines, and rule 1 says that every form is shown as it was recorded.
- Seen: `unu?yaku` in the list, the preview, the table of links and the panels' titles, which reads as one
  word with a doubtful letter. A saved list has it right. The region `"Puno (norte⏎sur)"` gets a `?` too.

**4. A search forgives a missing accent or an added article, but not both.** In the sample, type `el rio`.
- Right: "río · river", which `rio` and `el río` each find. README.md says that a search forgives accents.
- Seen: "Nothing was found." So too for `el maiz`, `la montana` and `el oceano`.

**5. The reason for setting a long decision aside can't be reached.** At 80 by 24, take a decision between two
senses that each have about 750 characters of translations. Respell one's form in the dictionary, start, and
press Ctrl-R.
- Right: some way to read why it's set aside. The search screen and README.md both say that Ctrl-R says why.
- Seen: the panel ends partway through the second sense, with no "Set aside". ↓, Page Down, End, Tab and the
  wheel don't bring it into view. With about 500 characters each, it fits.

### For the owner to decide
1. **Should a withdrawal ask first, or be undoable?** Each `u` removes a decision from the file at once, and
   nothing says which one went. Typing `unu` after Ctrl-R, as if in the search, lost two of three decisions.
   Likewise, typing `ojo` in an opened meaning saved a "same".
2. **Should a second row of headings be refused?** Two dictionaries joined by `cat` load with no warning. They
   gain a word *quechua* and a region named *region*, which every real meaning is then missing for.
3. **Should a meaning's name be the translation as it was written?** It's the compared form, as NOTES.md says
   of *1,000*, and it's all that a printed list gives to ask a speaker about. *1/2* is named "1 2", *una vez*
   "vez", *to and fro* "and fro", and *La Paz* "paz".
4. **Should a search take *j* for *q* at the end of a syllable?** README.md says that it forgives other spelling
   systems, but `llajta`, as it's often written in Bolivia, doesn't find *llaqta*.
