# A thesaurus from translations

A full-screen terminal program for browsing a Quechua dictionary by meaning. It links senses whose
Spanish and English translations overlap, groups those that mean the same thing, and shows which
meanings haven't been recorded for a region.

    stet build
    tmp/main sample/senses.csv

Type `killa`, `luna` or `moon`, and press Enter. The sample is only an illustration, and no speaker
has checked it.

| Screen | Keys |
|-|-|
| Search | Type in any of the three languages. ↑ ↓ choose a meaning, Enter opens it, Tab filters by region, Esc clears the search and Ctrl-Q quits. |
| A meaning | ↑ ↓ choose a link and show its evidence, Enter or → goes to that word, and ← goes back. `o` goes to another meaning with the same spelling. Tab moves to the evidence, to scroll it, and back. Esc or `/` returns to the search, and `q` quits. |

A search forgives accents, apostrophes and other spelling systems, so `huasi` finds *wasi*.

## The dictionary file
It's a UTF-8 table, separated by commas, tabs or semicolons, with one sense on each row:

    quechua,region,spanish,english
    killa,Cusco; Ayacucho,luna,moon
    killa,Cusco,mes,month
    qucha,Áncash,laguna; lago,lake

Separate regions with semicolons, and translations with semicolons or commas, the main one first.
Only the Quechua form is required on a row. Other columns are ignored.

## Links and clusters
A *term* is a whole translation, or a meaningful word in one. Each term that two senses share is
worth about 100 / √(the number of senses that have it), and twice that if it's a whole translation
of both. A link's score is the sum, doubled if both languages contribute.

| Link | What it says |
|-|-|
| same meaning | The senses are in one cluster. If they have no translation, there's no score or evidence. |
| related | Both languages support the link, but the senses are in different clusters. |
| tentative | Only one language supports it, even if the senses are in one cluster. |

Senses in different regions with the same spelling and the same translations, in the same order, are
one cluster, whichever languages they have. Any others have to share one Spanish and one English
translation, and each has to list at least one of those first.

A row doesn't say which of its Spanish translations goes with which English one. So two translations
only bring senses together, or name a meaning, if some sense in the dictionary lists both of them
first. That rule has a limit: it trusts the order, and not the words.
- `laguna; lago,lake` and `lago,pond; lake` stay two related meanings until some row starts with
  *lago* and *lake*. They still fill each other's gaps, since a gap doesn't need a pair listed first.
- A row whose lists start differently, as in `luna; mes,month; moon`, makes "luna · month" a meaning.

Senses with only the same vague translation, such as *especie de planta* and *kind of plant*, become
one cluster, since nothing tells them apart. A region that has any of them isn't shown as having a gap.

## What's proved
- Comparing two senses gives a link exactly when they share a term. Its evidence has every term that
  they share and no other, and it's tentative exactly when they share terms in only one language.
- A term that fewer senses use never scores less than a commoner one that's shared in the same way.
  Evidence from both languages scores more than the same evidence from one.
- Any two senses in a cluster share a whole translation in both languages, or else lack a language
  and have the same spelling and translations. So no third sense can bridge two meanings. Two senses
  of one word in one region are never in the same cluster.
- A meaning whose name has both languages is named by a pair that some sense lists first. That each
  cluster with both languages has such a pair is checked whenever a dictionary is loaded.
- The region filter's rule never calls a meaning missing for a region that has a word in its cluster,
  or a sense with one of the cluster's pairs of translations. With one language, a sense with the
  meaning's first translation is enough, and with none, an untranslated sense with its spelling.

## What's only tested
- Reading the file, keeping each form's spelling and region, and splitting translations into terms.
- Counting a term's uses, and finding and ordering all of a word's neighbors.
- That each sense is in exactly one cluster, that senses which agree do end up together, and that
  only a pair that's listed first brings them together.
- That a cluster keeps all the pairs that should fill its gaps, that each meaning gets its own
  cluster's name and regions, and that real gaps are listed.
- Searching, the screens and the keys.

The program is only allowed to read the file that it's given, which is enforced as it runs. A
dictionary of 100,000 senses loads in about a second and takes about 200 MB.
