// One word, seen with the rest of its cluster and its neighbors beyond it.
import ./link { Link }
import ./thesaurus { Thesaurus }

// There's no link to the visited word itself, or between senses that have no translation.
pub data Row { id: Size, link: Link?, is_in_cluster: Bool }

// The rows are the word, the rest of its cluster and then other neighbors, each by strength.
pub type Visit {
  pub readonly id: Size,
  pub readonly rows: Frozen<List<Row>>,
  pub readonly other_meanings: List<Size>,
  pub selected: Size = 0,
}

pub fn Visit.new(book: Thesaurus, id: Size) -> Visit {
  linked = book.neighbors(id).map(neighbor => Row {
    id: neighbor.id,
    link: neighbor.link,
    is_in_cluster: book.meaning_of[neighbor.id] == book.meaning_of[id],
  })

  var rows: List<Row> = [Row { id, link: none, is_in_cluster: true }]
  if linked.is_empty() {
    // Senses with no translation can be one meaning, though nothing links them.
    for other in book.meanings[book.meaning_of[id]].ids {
      if other != id {
        rows.push(Row { id: other, link: none, is_in_cluster: true })
      }
    }
  }

  rows.append(linked.sorted_by(row => not row.is_in_cluster))

  // Start on the first link, so that there's evidence to see.
  selected = min(1, rows.size - 1)
  Visit { id, rows: Frozen.of(rows), other_meanings: book.other_meanings(id), selected }
}

pub fn Visit.selected_row(self) -> read Row { @rows[@selected] }
