// One word, seen with the rest of its cluster and its neighbors beyond it.
import ./link { Link, are_linked }
import ./thesaurus { Thesaurus }

// There's no link to the visited word itself, or between senses that have no translation.
pub data Row { id: Size, link: Link?, is_in_cluster: Bool }

// The rows are the word, the rest of its cluster and then other neighbors, each by strength.
pub type Visit {
  pub readonly id: Size,
  pub readonly rows: Frozen<List<Row>>,
  pub readonly other_meanings: List<Size>,
  pub selected: Size = 0,
}

// The row says what the dictionary says about its sense and the visited one.
spec fn Row.is_true(self, book: Thesaurus, visited: Size) -> Bool {
  @id < book.senses.size
    and @is_in_cluster == (book.meaning_of[@id] == book.meaning_of[visited])
    and match @link {
      some(found) =>
        @id != visited and found.joins(book.senses[visited], book.senses[@id], book.senses)
      none => @is_in_cluster
        and (@id == visited or not are_linked(book.senses[visited], book.senses[@id]))
    }
}

// There's one row for each sense that has the same meaning or shares a term, and no other.
spec fn are_rows_of(rows: [Row], book: Thesaurus, id: Size) -> Bool {
  (every row in rows { row.is_true(book, id) })
    and (every other in 0..book.senses.size {
      (any row in rows { row.id == other })
        == (book.meaning_of[other] == book.meaning_of[id]
          or are_linked(book.senses[id], book.senses[other]))
    })
    and every i in 0..rows.size {
      every j in 0..i { rows[i].id != rows[j].id }
    }
}

pub fn Visit.new(book: Thesaurus, id: Size) -> Visit {
  require id < book.senses.size
  claim result.id == id and result.rows[0].id == id
  claim are_rows_of(result.rows, book, id)

  linked = linked_rows(book, id)
  var rows: List<Row> = [Row { id, link: none, is_in_cluster: true }]
  proof a_meanings_senses_are_linked_if_they_can_be(book, id)
  if linked.is_empty() {
    // Senses with no translation can be one meaning, though nothing links them.
    rows.append(unlinked_rows(book, id))
  } else {
    rows.append(linked)

    // By the lemma above, the neighbors include the rest of the meaning.
    prove are_rows_of(rows, book, id)
  }

  // Start on the first link, so that there's evidence to see.
  selected = min(1, rows.size - 1)
  Visit { id, rows: Frozen.of(rows), other_meanings: book.other_meanings(id), selected }
}

fn linked_rows(book: Thesaurus, id: Size) -> List<Row> {
  require id < book.senses.size
  claim every row in result { row.id != id and row.is_true(book, id) }
  claim every other in 0..book.senses.size {
    (any row in result { row.id == other })
      == (other != id and are_linked(book.senses[id], book.senses[other]))
  }

  claim every i in 0..result.size {
    every j in 0..i { result[i].id != result[j].id }
  }

  neighbors = book.neighbors(id)
  rows = neighbors.map(neighbor => Row {
    id: neighbor.id,
    link: neighbor.link,
    is_in_cluster: book.meaning_of[neighbor.id] == book.meaning_of[id],
  })

  prove every at, neighbor in neighbors { rows[at].id == neighbor.id }
  rows.sorted_by(row => not row.is_in_cluster)
}

fn unlinked_rows(book: Thesaurus, id: Size) -> List<Row> {
  require id < book.senses.size
  claim every row in result {
    row.id != id and row.id < book.senses.size and row.link is none and row.is_in_cluster
  }

  claim every other in 0..book.senses.size {
    (any row in result { row.id == other })
      == (other != id and book.meaning_of[other] == book.meaning_of[id])
  }

  claim every i in 0..result.size {
    every j in 0..i { result[i].id != result[j].id }
  }

  others = book.meanings[book.meaning_of[id]].ids.filter(other => other != id)
  rows = others.map(other => Row { id: other, link: none, is_in_cluster: true })
  prove every at, other in others { rows[at].id == other }
  rows
}

// So a sense with any link at all finds the rest of its meaning among its neighbors.
proof fn a_meanings_senses_are_linked_if_they_can_be(book: Thesaurus, id: Size) {
  require id < book.senses.size

  spec visited = book.senses[id].value
  spec meaning = book.meanings[book.meaning_of[id]]
  claim if visited.spanish.terms.is_empty() and visited.english.terms.is_empty() {
    every other in book.senses { not are_linked(visited, other) }
  } else {
    every other in meaning.ids { are_linked(visited, book.senses[other]) }
  }

  prove meaning.is_of(book.senses) and meaning.ids.has(id)
  prove every other in meaning.ids {
    book.senses[other].wording() == visited.wording()
      or (book.senses[other].has_pair(meaning.name) and visited.has_pair(meaning.name))
  }

  prove if visited.spanish.translations.first() is some(term) { visited.spanish.terms.has(term) }
  prove if visited.english.translations.first() is some(term) { visited.english.terms.has(term) }
}

pub fn Visit.selected_row(self) -> read Row { @rows[@selected] }

// Selects this sense's row, if it has one.
pub fn Visit.select(edit self, id: Size) {
  if @rows.find_where(row => row.id == id) is some(at) { @selected = at }
}
