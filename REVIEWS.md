# Reviews

## 2027-01-09, at 3eb26e1
Everything here was tried in the built program, through a terminal. These found nothing:
- 3,000 drawn dictionaries with drawn decisions. Each region's saved list had the meanings, names and
  senses that a separate model of NOTES.md gives.
- 1,000 dictionaries with odd characters in their cells, with each of the three separators. In the 836
  that loaded, forms kept their spelling in a list, and a decision still applied after a restart. The
  rest were refused for an open quote or a ditto mark.
- 300 runs of 400 random keys, on screens from 12 by 5 to 200 by 50. None panicked or hung.
- Odd region names, such as `..`, `../up` and `*`. A pipe, a folder or a hard link to the dictionary in a
  list's way. A list given as the dictionary or the decisions, and two programs on one file of decisions.
- Up to 100,000 senses, with 500 regions, long definitions or one huge meaning. The slowest took about
  3 seconds to load, save a list and decide.

Dictionaries below have the headings `quechua,region,spanish,english`.

### Bugs, worst first
**1. A ditto mark that's saved as a spreadsheet would save it loads as data, and opens false gaps.** A cell
that holds only `"` is written `""""` in a table:

    unu,Cusco,agua,water
    nina,"""",fuego,fire
    yaku,Puno,agua,water

- Right: stop with exit code 1 and line 3, as it does when the mark is typed bare. NOTES.md says that it
  stops at "`"` alone in a cell" in any column. This mark hides no rows, but it isn't a region either.
- Seen: it loads with no warning. The filters have a region named `"`, and "agua · water" is not yet
  recorded for it. "fuego · fire" is not yet recorded for Cusco, and `Cusco.csv` sends the team to collect
  it. Likewise `"""",Cusco,mes,month` gives a word spelled `"`, and `quilla,Puno,"""",""""` gives "— · —".

**2. A list can take the name of the file of decisions, through a link.** In an empty folder, run
`ln -s Cusco.csv dec.csv`, start on the sample with `dec.csv` as the file of decisions, and save Cusco's gaps.
- Right: "Not saved", as when `Cusco.csv` is named directly. NOTES.md refuses the file of decisions in use,
  "even one that hasn't been made yet".
- Seen: "5 meanings were saved to Cusco.csv". `j` then says that the file has changed, and to restart. The
  restart exits with code 1, for the wrong headings. No decision is lost, since there were none.

**3. No list can be saved once the dictionary's folder has moved, and the reason is wrong.** Start on
`data/d.csv`, with `unu,Cusco,agua,water` and `killa,Puno,luna,moon`. Rename or remove `data`, and save
Cusco's gaps.
- Right: `Cusco.csv` is saved, as it is when only `d.csv` is renamed. The list is on the screen, the
  current folder can be written, and nothing is in the way.
- Seen: `Not saved: "data/d.csv": access is denied.`, and no file.

### For the owner to decide
README.md or NOTES.md names each of these, and each could hurt a user.
1. **Should Ctrl-S replace a file that isn't a list?** It does, with no warning and no way back. Each of
   these was lost to Cusco's list when it was named `Cusco.csv`:
   - another dictionary in the folder, as a team with a file for each region would have
   - a file of decisions, when the program was started without it
   - the dictionary in use, when it came through a pipe, as in `<(cat Cusco.csv)`, or was given that name
     after the start. Rule 8 says that the dictionary is never changed.
2. **Should two regions share one list?** Saving *Junín-Pasco*'s gaps replaced *Junín/Pasco*'s, and nothing
   in the file says whose it is.
3. **Should a `.csv` in the current folder that links elsewhere be refused?** This is the open question
   in NOTES.md. Even a link to `data/d.csv` is, as the dictionary or the decisions. The message says to
   change package.stet, and not to give the real path.
4. **Is the limit on open quotes still acceptable?** The rows `pukyu,Cusco,"ojo de agua` and
   `tuqu,Puno,tubo de 2",pipe` load as one, with no warning. *tuqu* is lost, and *pukyu* means "pipe".
