# A thesaurus from translations

A full-screen terminal program for browsing a Quechua dictionary by meaning. It links senses whose
Spanish and English translations overlap, groups those that mean the same thing, and shows which
meanings haven't been recorded for a region. An editor can correct the grouping, and save a region's
gaps for a field trip.

    stet build
    tmp/main sample/senses.csv
    tmp/main sample/senses.csv decisions.csv

Type `killa`, `luna` or `moon`, and press Enter. The sample is only an illustration, and no speaker
has checked it.

| Screen | Keys |
|-|-|
| Search | Type in any of the three languages. ↑ ↓ choose a meaning, Enter opens it, Tab filters by region, Esc clears the search and Ctrl-Q quits. Under "Not yet recorded for" a region, Ctrl-S saves the list. |
| A meaning | ↑ ↓ choose a link and show its evidence, Enter or → goes to that word, and ← goes back. `o` goes to another meaning with the same spelling. Tab moves to the evidence, to scroll it, and back. Esc or `/` returns to the search, and `q` quits. |

With a file of decisions, there are more:

| Screen | Keys |
|-|-|
| A meaning | `j` decides that the opened word and the selected one are the same, and `x` that they're different. |
| Either of those | Ctrl-R lists the decisions, the newest first. |
| Decisions | ↑ ↓ choose one, `u` withdraws it and Esc goes back. |

A search forgives accents, apostrophes and other spelling systems, so `huasi` finds *wasi*. That has limits:
- It doesn't take *j* for *q* at the end of a syllable, so `llajta` doesn't find *llaqta*.
- It forgives a missing accent or an added article, but not both, so `el rio` doesn't find *río*.

## The dictionary file
It's a UTF-8 table, separated by commas, tabs or semicolons, with one sense on each row:

    quechua,region,spanish,english
    killa,Cusco; Ayacucho,luna,moon
    killa,Cusco,mes,month
    qucha,Áncash,laguna; lago,lake

Only the Quechua form is required on a row. Other columns are ignored. Only the first row is taken for
headings. So if you join two dictionaries, remove the second's, or they load as a word *quechua* in a region
named *region*. A region that's only an invisible mark, such as a zero-width space, loads as one with no name.

In those four columns, a cell with only a ditto mark (", “, ” or 〃) stops the program, however it's quoted.
It gives the line where the row starts, and exits with code 1. Write out what the mark stands for. One with
anything else in its cell, as in `Cusco; ”`, is read as text.

Regions and translations are both separated by semicolons, commas and line breaks, except inside a note
in parentheses. So "Huaraz, Áncash" is two regions, and "Áncash (Huaraz)" is one. A comma with a digit
directly on each side separates nothing, as in *1,000*. Put the main translation first. A line break in
a form, a region or a translation cell is shown as "; ". A form of two lines is still one form, and saved
lists and decisions keep it as it was recorded.

A cell in quotes may have several lines. But a quote that's left open, as in `"ojo de agua`, makes such
a cell too, out of the rows down to the next quote. So in any column, a cell of several lines is refused
if it holds as many of the table's separators as a row needs (three, with four columns), or more. The
program gives the line where that row starts, and exits with code 1. That rule has a limit: it only
counts separators.
- A real note with that many is refused too. Put it on one line, or use fewer.
- It relies on each row having all its cells. If an open quote runs into a row that lacks some, the two
  may pass for one row with a cell of several lines, as `pukyu,Cusco,"ojo de agua` and
  `tuqu,Puno,tubo de 2",pipe` do. So may every two rows, if the headings have an open quote as well, and
  each of the quotes adds the same number of cells.

## Links and clusters
A *term* is a whole translation, or a meaningful word in one. Each term that two senses share is
worth about 100 / √(the number of senses that have it), and twice that if it's a whole translation
of both. A link's score is the sum, doubled if both languages contribute.

| Link | What it says |
|-|-|
| same meaning | The senses are in one cluster. If they share no term, there's no score or evidence. |
| related | Both languages support the link, but the senses are in different clusters. |
| tentative | Only one language supports it, even if the senses are in one cluster. |
| different | They share no term, and are only listed because an editor decided that they differ. |

Until an editor decides otherwise, senses in different regions with the same spelling and the same translations, in the same order, are
one cluster, whichever languages they have. Any others have to share one Spanish and one English
translation, and each has to list at least one of those first.

A row doesn't say which of its Spanish translations goes with which English one. So two translations
only bring senses together, or name a meaning, if some sense in the dictionary lists both of them
first. That rule has a limit: it trusts the order, and not the words.
- `laguna; lago,lake` and `lago,pond; lake` stay two related meanings until some row starts with
  *lago* and *lake*. They still fill each other's gaps, since a gap doesn't need a pair listed first.
- A row whose lists start differently, as in `luna; mes,month; moon`, makes "luna · month" a meaning.
  Other rows that list both *luna* and *month* may then join it, and leave their own meanings. It can then
  be shown as missing for a region that has *luna* and *mes* on a row each.

Each symbol or numeric sign, such as ♂, +, ° or ½, is a word of its own in a translation and in a meaning's
name. So *hermano (♂)* and *hermano (♀)* are two meanings. Like *de* or *of*, it's only evidence when it's a
whole translation. That rule has limits:
- A symbol that's only decoration also keeps translations apart, so *agua ★* isn't *agua*.
- Unicode classes %, &, #, * and † as punctuation, so they're ignored.

A meaning is named by its translations as they're compared, on the screen and in a saved list, and not as they
were written. So *1/2* is named "1 2", *una vez* "vez", and *La Paz* "paz".

Senses with only the same vague translation, such as *especie de planta* and *kind of plant*, become
one cluster, since nothing tells them apart. A region that has any of them isn't shown as having a gap.

Only an exact repeat counts once, so a near repeat is a second sense. `unu,Cusco,agua,water` and
`unu,Cusco,Agua,water.` give two meanings with one name, since a word's senses always stay apart.

## Decisions
*Same* joins two meanings, or confirms that they're one. *Different* takes the selected sense out of the
opened word's meaning, with its *twins*, which are the senses there with the same spelling and
translations. It also stops each side from filling the other's gaps, even if they weren't one meaning.
A decision that would break an earlier one, part twins or give a meaning two senses of one word is
refused. The two senses' rows are marked ✓ or ✗, and no score changes. NOTES.md has the exact rules.

`j`, `x` and `u` act at once, without asking. A withdrawal can't be undone, except by deciding again, and
nothing says which decision went. So take care not to type a search into a meaning or the list of decisions.

Each decision is saved before it's shown, in a UTF-8 table with the oldest first:

    decision,form_1,region_1,spanish_1,english_1,form_2,region_2,spanish_2,english_2
    same,laqhi,Cochabamba,hoja,,raphi,Cusco,hoja,leaf

A missing or empty file has none. One that isn't such a table stops the program, with the reason, the
line and exit code 1. If the dictionary no longer has a sense with exactly those four values, or the
decision would now be refused, it's *set aside*. It stays in the file, and Ctrl-R says why. If the
two senses' translations fill the window, it takes a larger one to see that.

The file can't be a `.csv` in the current folder that's a symbolic link to anything but another `.csv` there.
That stops the program too, so give the real path.

If the file can't be saved, or someone else has changed it, the screen says so and nothing changes.
That rule has two limits:
- Copies of this program on one machine take turns to save. A change that anything else makes in the
  instant before a save can be lost.
- If the disk fails just after the file was replaced, the screen says "Not saved", though the file may
  have the change. The next try then says that the file has changed, and a restart shows what it has.

## A list for a field trip
Under "Not yet recorded for" a region, Ctrl-S saves every meaning in the list, in its order, and a search
narrows it. It's a UTF-8 table in the current folder, named for the region, such as `Cusco.csv`, with
`-` for any `/`:

    spanish,english,recorded_as
    amar,love,kuyay (Ayacucho); kuyay (Áncash)
    manantial,spring,pukyu (Áncash)

Forms are written just as they were recorded. So import the file into a spreadsheet as UTF-8 text, or
it may garble the accents and take a cell such as `-kuna (Cusco)` for a formula.

A list only replaces an earlier list, which is a file whose first line is exactly those headings. Any other
file stays as it is, even an empty one, and so does a symbolic link. Nor does a list take the name of the
file of decisions. If it can't be saved, the screen says why, and any earlier list stays whole. That rule
has limits:
- A list that you've edited is still replaced if it keeps that line. Rename it to keep your notes.
- Regions whose names give one file name, such as *Junín/Pasco* and *Junín-Pasco*, replace each other's lists.
  Nothing in the file says whose it is.
- Copies of this program on one machine take turns to save. A file that anything else puts there in the
  instant before a save can be lost.
- If the disk fails just after the file was replaced, the screen says "Not saved", though the file may be
  the new list.

## What's proved
The proofs start at the table's rows, once they've been read, and at each sense's terms, spelling and
region as they're compared. They end at the values that the screens print and a list saves.

**Senses**
- Every row gives a sense for each of its regions, with the form, region and translations that were
  read from it, and there are no other senses. An exact repeat may count once.
- Each sense is in exactly one meaning, whatever is decided. Grouping them by their translations never
  panics.

**Links**
- Two senses are linked exactly when they share a term. The evidence has every term that they share,
  once, and no other. A link is marked tentative exactly when they share terms in only one language.
- Each piece of evidence has the number of senses in the dictionary that use its term, says whether
  that's a whole translation of both, and is worth the points given above, rounded down but never to 0.
- A term that fewer senses use never scores less than a commoner one that's shared in the same way.
  Evidence from both languages scores more than the same evidence from one.
- An opened word lists itself first, and then every sense that has its meaning, shares a term with it
  or has a decision in force with it, once each and with its own link. Only senses of its meaning are
  called "same meaning", and none of them is called "related" or "different".

**Meanings**
- A name with both languages is a pair that some sense lists first. That the pair is a real meaning
  rests on the order in the rows, as said above.
- Two senses of one word in one region never have the same meaning.
- A meaning that no decision is about is just as the translations make it. If it has both languages,
  all its senses have both of the translations in its name, and list at least one of them first. So
  any two agree with each other in both languages, and not just with a third. Otherwise its senses
  have the same spelling and translations.

**Decisions**
- Every decision that isn't set aside holds, for senses with exactly the values that it gives. "Same"
  senses are in one meaning, and "different" ones aren't. Twins that were grouped together stay so.
- After a "different", neither sense nor its twins fills a gap of the meaning that the other is in.
- A decision that's set aside changes nothing. Which ones are set aside is only tested.
- That's all about the decisions that the program has. It's only tested that deciding keeps the earlier
  ones, that withdrawing removes just the selected one, and that an opened word's list follows both.

**Gaps**
- A meaning that no decision is about is recorded for a region exactly when a sense from there records
  it, by the rules in NOTES.md. So it's never called missing for a region that has a sense with the
  translations in its name. Nor is it if the region has a sense with only one language that's spelled
  like one of the meaning's, and has the meaning's name in that language.
- No meaning is ever called missing for a region that has one of its senses.
- Only a "different" can open a gap in a word's meaning. It has to be about that word or the sense that
  filled the gap, or about a sense with the same spelling and translations as either. Exactly which gaps
  a joined or split meaning has is only tested.
- The filters, their counts and the regions in "Not yet recorded for" all go by the same gaps.
- Every region in the dictionary is listed once, as some sense spells it. Having no region isn't one.
- The search screen lists each meaning that the search finds and the filter admits, once, and no other.
  With no search, the list is as long as the filter's count. Which senses a search finds is only tested.

**"Also means"**
- Another meaning comes with no regions if it has a sense with the word's spelling and region.
  Otherwise it comes with exactly the regions where it has that spelling, counting "no region" as one.
  Finding the other meanings, the regions' order and fitting them on the screen are only tested.

**Saved lists**
- A saved list has a row for each meaning that the screen lists, in the same order, and no other. The row
  has the meaning's name and each of its senses, in the dictionary's order, with the form and region as
  recorded. Joining the senses with "; " and writing the rows as a table are only tested.
- A list is only said to be saved once the write has succeeded, and then with that number of meanings.
  Whether or not it succeeds, a save changes nothing on the screens but the message.

**The files**
- The program never writes, renames or removes a file, except to save a decision, a withdrawal or a list.
- A list is only written if the save found no file with its name, or one whose first line is the headings.
  That an earlier list does get replaced is only tested.
- A check for a link, the dictionary and the file of decisions comes before every write of a list. That
  the check recognizes them is only tested.
- The decisions that the program shows are always those that it last read or saved. If they can't be
  saved, no decision, meaning or gap changes. What reaches the disk is only tested.

## What's only tested
- Reading the table into rows, splitting a cell into regions, translations and terms, and which
  spellings count as one word or one region. That a symbol keeps translations apart is tried for each
  one in Unicode. That an open quote hides no row is tried for every place
  where it can open and close in a small table.
- That senses which agree do end up together, and where a sense goes if it fits two meanings. Code
  that left every sense alone would meet the claims above.
- Which decisions are refused, and the senses, names and gaps of the meanings that they leave.
  src/regrouping.tests compares those with a plain model, on drawn decisions.
- Reading and writing the file of decisions. src/saving.tests kills the program before each step of a
  save, starts a second program's save at each step, cuts the power and fills the disk.
- Which links are followed or refused. test/symlinks.py gives the built program chains of links between
  folders, and checks that it changes no other file.
- A list's file name, when Ctrl-S is offered, and how long its message stays. src/saving.tests puts a
  list's save through those failures too, and src/screens.tests compares saved lists with the screen on
  drawn dictionaries.
- Which senses a search finds, the order of the lists, a word's other meanings, and that a score is
  exactly the sum of its points, or twice that.
- The keys, and that the screens print the right values in the right places. On drawn dictionaries,
  src/screens.tests compares the forms, regions, labels, scores, evidence, counts, gaps and other
  meanings on the screens with a plain model of the rules. It takes the grouping and the names from
  the program, and makes no decisions. The screens with decisions are tested on examples.
  src/line_breaks.tests presses drawn keys on a dictionary with line breaks in its forms and regions.

## What's checked as it runs
Outside grouping, the proofs are about calls that return. A lookup that could only fail through a bug,
such as that of a term in the index, panics if it does, and never gives a default.

The program can write only the file of decisions and the current folder's `.csv` files. That's enforced as it
runs. What it can read isn't limited, so that the dictionary loads wherever a symbolic link leads.

A dictionary of 100,000 senses loads in about a second and takes about 200 MB. Saving a list of 16,000
of its meanings takes a few hundredths of a second. With 1,000 decisions, deciding or withdrawing takes
about a tenth of a second. Two contrived files took up to a second and a half: 1,000 decisions set aside
between two meanings of 50,000 senses each, and 1,000 about one meaning whose words are each in 50
regions.
