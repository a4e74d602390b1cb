# A thesaurus from translations

This terminal program lets a Quechua dictionary team browse its entries by meaning. It links words whose
Spanish and English translations overlap, groups those that mean the same thing, and shows which meanings
haven't been recorded for a region. An editor can correct the groups, and save a region's gaps as a list
for a field trip.

## From a search to a saved list
Build the program, and start it on the sample. The sample is only an illustration, and no speaker has
checked it.

    stet build
    tmp/main sample/senses.csv

Type `leaf`, and press Enter. The meaning opens with the regions that lack it, the words that are linked
to it, and the evidence for the selected link. Empty rows are left out here.

     hoja · leaf  3 senses
     Not yet recorded for Ayacucho, Cochabamba
    ╭ Linked to raphi (Cusco) ─────────────────────────────────────────────────────╮
    │Quechua        Region      Spanish         English         Link         Score │
    │raphi          Cusco       hoja            leaf            this word          │
    │rapra          Áncash      hoja            leaf            same meaning   388 │
    │panka          Imbabura    hoja            leaf            same meaning   388 │
    │laqhi          Cochabamba  hoja            —               tentative       80 │
    │panka          Imbabura    página; hoja    page            tentative       80 │
    │p'anqa         Cusco       hoja de maíz    corn husk       tentative       40 │
    ╰──────────────────────────────────────────────────────────────────────────────╯
    ╭ Evidence for the link to raphi ──────────────────────────────────────────────╮
    │rapra (Áncash)  hoja · leaf  line 94                                          │
    │Both languages agree, so the points count twice.                              │
    │ +80 Spanish hoja  whole translation, in 6 senses                             │
    │+114 English leaf  whole translation, in 3 senses                             │
    ╰──────────────────────────────────────────────────────────────────────────────╯

Press Esc to go back, and Esc again to clear the search. Press Tab, press ↓ four times to reach "Not yet
recorded for Cusco", and press Enter. Then press Ctrl-S. The screen says "5 meanings were saved to
Cusco.csv", and that file is in the current folder:

    spanish,english,recorded_as
    amar,love,kuyay (Ayacucho); kuyay (Áncash)
    comida,food,mikuna (Ayacucho); mikuna (Imbabura)
    manantial,spring,pukyu (Áncash)
    nevado,snowy mountain,rahu (Áncash)
    página,page,panka (Imbabura)

Ctrl-Q quits. A search before Ctrl-S narrows the list. A list only replaces an earlier list, and if it
can't be saved, the screen says why.

| Screen | Keys |
|-|-|
| Search | Type in any of the three languages. Accents, apostrophes and other spelling systems are forgiven, so `huasi` finds *wasi*. ↑ ↓ choose a meaning, Enter opens it, and Tab filters by region. |
| A meaning | ↑ ↓ choose a link, Enter or → goes to that word, and ← or Backspace goes back. `o` goes to another meaning with the same spelling. Tab moves to the evidence, to scroll it, and back. Esc or `/` returns to the search, and `q` quits. |

## Your own dictionary
A dictionary is a UTF-8 table, separated by commas, tabs or semicolons. Each row has a *sense*, which is
one meaning of one Quechua form, for each of its regions.

    quechua,region,spanish,english
    killa,Cusco; Ayacucho,luna,moon
    killa,Cusco,mes,month
    qucha,Áncash,laguna; lago,lake

Only the form is required on a row, and other columns are ignored. Separate regions or translations with
semicolons, commas or line breaks, and put the main translation first. Write out any ditto marks. If the
table is damaged, the program says why and exits with code 1.

## Links and meanings
A *term* is a whole translation, or a meaningful word in one. Each term that two senses share is worth
about 100 / √(the number of senses that have it), and twice that if it's a whole translation of both. A
link's score is the sum, doubled if both languages contribute.

| Link | What it says |
|-|-|
| same meaning | The senses are in one meaning. If they share no term, there's no score. |
| related | Both languages support the link, but the senses are in different meanings. |
| tentative | Only one language supports it, even if the senses are in one meaning. |
| different | They share no term, and are listed because an editor decided that they differ. |

Senses in different regions with the same spelling and translations, in the same order, are grouped into
one meaning. Any others have to share a Spanish and an English translation. Each has to list at least one
of those first, and some sense in the dictionary has to list both first.

## Correcting the groups
Name a second file to keep an editor's decisions. It's made when the first one is saved.

    tmp/main sample/senses.csv decisions.csv

In a meaning, `j` decides that the opened word and the selected one are the same, which joins their
meanings. `x` decides that they're different. That takes the selected sense out of the meaning with its
*twins*, which are the senses there with the same spelling and translations. It also stops each side from
filling the other's gaps. A decision is refused if it would break an earlier one, part twins or give a
meaning two senses of one word.

Ctrl-R lists the decisions, the newest first. There, `u` withdraws the selected one, and Esc goes back.
A decision that no longer fits the dictionary is *set aside*. It stays in the file, and the list says why.

NOTES.md has the exact rules for all of this, and the [limits](#limits) are at the end of this page.

## What's proved
`stet prove` proves these for every dictionary. The proofs start at the table's rows, once they've been
read, and at each sense's terms, spelling and region as they're compared. They end at the values that the
screens print and a list saves. Outside grouping, they're about calls that return, and a lookup that only
a bug could break panics rather than give a default.

**Senses and meanings**
- Every row gives a sense for each of its regions, with the values that were read, and there are no
  others. An exact repeat may count once.
- Each sense is in exactly one meaning, whatever is decided, and two senses of one word in one region
  never share one. Grouping never panics.
- A name with both languages is a pair that some sense lists first.
- If no decision is about a meaning, all its senses have both translations in its name, and list at least
  one first. If it lacks a language, they have the same spelling and translations.

**Links**
- Two senses are linked exactly when they share a term, and the link is tentative exactly when that's in
  only one language. The evidence has every shared term once, with its true count and points, and no other.
- A rarer term never scores less than a commoner one that's shared in the same way. Evidence from both
  languages scores more than the same evidence from one.
- An opened word lists itself, and then each sense that has its meaning, shares a term with it or has a
  decision in force with it, once. Only senses of its meaning are called "same meaning", and they're never
  called "related" or "different".
- Under "also means", a meaning comes with no regions if the word's own region has it with that spelling.
  Otherwise it comes with exactly the regions that do.

**Gaps**
- No meaning is called missing for a region that has one of its senses.
- If no decision is about a meaning, it's recorded for exactly the regions that the rules in NOTES.md give.
  So it's never missing where a sense has the translations in its name, or has only one language, the name
  in that language and the spelling of one of its senses.
- Only a "different" can open a gap in a word's meaning. It has to be about that word or the sense that
  filled the gap, or a sense with the same spelling and translations as either.
- The filters, their counts and "Not yet recorded for" all go by the same gaps. Each region is listed once,
  as some sense spells it.
- The search screen lists exactly the meanings that the search finds and the filter admits, once each.

**Decisions and files**
- Every decision that isn't set aside holds, and twins that were grouped together stay so. After a
  "different", neither sense nor its twins fills a gap of the other's meaning. A decision that's set aside
  changes nothing.
- The decisions shown are always those last read or saved. If they can't be saved, no meaning or gap changes.
- A saved list has the meanings on the screen, in order, each with its name and its senses as recorded.
  It's only said to be saved once the write has succeeded, and then with the right count. A save changes
  nothing on the screens but the message.
- A list is only written where there was no file, or one that starts with a list's headings. A check for a
  link, the dictionary and the file of decisions always comes first.
- The program changes no file except to save a decision, a withdrawal or a list.

As it runs, it's also stopped from writing anything but the file of decisions and the current folder's
`.csv` files. What it can read isn't limited, so that a dictionary loads wherever a symbolic link leads.

## What's only tested
`stet test --scripts` tests the rest, often against plain models on randomly drawn dictionaries.
- Reading the table is only tested. So are splitting cells into regions and terms, which spellings count as
  one, that a symbol keeps translations apart, and that an open quote hides no row.
- It's only tested that senses which agree do end up together, and where one goes if it fits two meanings.
  Code that left every sense alone would meet the proofs.
- It's only tested which decisions are refused or set aside, and exactly which senses, names and gaps they
  leave. It's also only tested that deciding keeps the earlier ones, that withdrawing removes just the
  selected one, and that an opened word's list follows both.
- Writing a list or the decisions as a table, and reading the decisions back, are only tested. So is what
  reaches the disk, through kills, power cuts, full disks and two programs that save at once.
- A list's file name is only tested. So are the replacing of an earlier list, and whether the check before
  a save recognizes a link, the dictionary and the file of decisions.
- It's only tested which senses a search finds, which other meanings a word has, how the lists are
  ordered, and that a score is exactly the sum of its points, or twice that.
- The keys, and that the screens print the right values in the right places, are only tested. Screens with
  decisions are mostly tested on examples.

## Limits
**Searching**
- A search doesn't take *j* for *q* at the end of a syllable, so `llajta` doesn't find *llaqta*.
- It forgives a missing accent or an added article, but not both, so `el rio` doesn't find *río*.

**Reading a dictionary**
- Only the first row is taken for headings. If you join two dictionaries, remove the second's, or they load
  as a word *quechua* in a region named *region*.
- "Huaraz, Áncash" is two regions, so write "Áncash (Huaraz)". A region that's only an invisible mark loads
  as one with no name.
- A ditto mark is only refused if it's alone in its cell, so `Cusco; ”` is read as text.
- A cell of several lines is taken for an open quote if it has as many separators as a row needs, which is
  three with four columns. So a real note with that many is refused too. Put it on one line, or use fewer.
- An open quote can go unnoticed if it runs into a row that lacks some cells. `pukyu,Cusco,"ojo de agua` and
  `tuqu,Puno,tubo de 2",pipe` pass for one row. So may every two rows, if the headings have an open quote as
  well, and each quote adds the same number of cells.
- An open quote can be reported on a later line. If the next quote is in a form such as `p"aqcha`, the
  message is about text after a closing quote on that line, so look above it.

**Grouping**
- The order of translations is trusted, and not the words. `laguna; lago,lake` and `lago,pond; lake` stay
  two meanings until some row starts with *lago* and *lake*, though they fill each other's gaps.
- A row whose lists start differently, as in `luna; mes,month; moon`, makes "luna · month" a meaning. Other
  rows that list both may leave their own meanings for it, and it can be missing for a region that has
  *luna* and *mes* on a row each.
- Sense numbers count as evidence. `1. fuego,1. fire` and `1. luna,1. moon` are "related" by the term *1*,
  which is in their names too.
- A symbol keeps *hermano (♂)* from *hermano (♀)*, but also *agua ★* from *agua*. Unicode classes %, &, #, *
  and † as punctuation, so those are ignored.
- A meaning is named by its translations as they're compared, so *1/2* is "1 2", *una vez* is "vez", and
  *La Paz* is "paz".
- Senses with only the same vague translation, such as *especie de planta* and *kind of plant*, become one
  meaning, and any of them fills its region's gap.
- A near repeat is a second sense, so `unu,Cusco,agua,water` and `unu,Cusco,Agua,water.` give two meanings
  with one name.

**Deciding**
- `j`, `x` and `u` act at once, so take care not to type a search on their screens. A withdrawal can only be
  undone by deciding again, and nothing says which decision went.
- If two senses' translations fill the window, it takes a larger one to see why their decision is set aside.
- The file of decisions can't be a `.csv` in the current folder that's a symbolic link to anything but
  another `.csv` there. That stops the program, so give the real path.

**Saving**
- Import a list into a spreadsheet as UTF-8 text. Otherwise it may garble the accents, and take a cell such
  as `-kuna (Cusco)` for a formula.
- A list that you've edited is still replaced if it keeps its headings. Rename it to keep your notes.
- *Junín/Pasco* and *Junín-Pasco* give one file name, so they replace each other's lists, and nothing in the
  file says whose it is.
- Copies of this program on one machine take turns to save. What anything else writes in the instant before
  a save can be lost.
- If the disk fails just after a file was replaced, the screen says "Not saved", though the file may be new.
  The next decision then says that the file has changed, and a restart shows what it has.

**Size**
- A dictionary of 100,000 senses loads in about a second, and takes about 200 MB. Saving 16,000 of its
  meanings takes a few hundredths of a second, and with 1,000 decisions, deciding takes about a tenth.
- Two contrived files took up to a second and a half for a decision. One had 1,000 set aside between two
  meanings of 50,000 senses each, and the other 1,000 about a meaning whose words are each in 50 regions.
