// One word, seen with the rest of its meaning and its neighbors beyond it.
import ./decision { Setback, Verdict }
import ./link { Link, are_linked }
import ./thesaurus { Thesaurus }

// There's no link to the visited word itself, or between senses that share no term. `is_in_meaning`
// says that the sense is in the visited word's meaning.
pub data Row { id: Size, link: Link?, is_in_meaning: Bool }

// The rows are the word, the rest of its meaning and then other neighbors, each by strength.
pub type Visit {
  pub readonly id: Size,
  pub readonly rows: Frozen<List<Row>>,
  pub readonly other_meanings: List<Size>,
  pub readonly verdicts: Map<Size, Verdict>,
  pub selected: Size = 0,
  pub setback: Setback? = none,
}

// The row says what the dictionary says about its sense and the visited one.
spec fn Row.is_true(self, book: Thesaurus, visited: Size) -> Bool {
  @id < book.senses.size
    and @is_in_meaning == (book.meaning_of[@id] == book.meaning_of[visited])
    and match @link {
      some(found) =>
        @id != visited and found.joins(book.senses[visited], book.senses[@id], book.senses)
      none => @id == visited or not are_linked(book.senses[visited], book.senses[@id])
    }
}

// There's one row for each sense that has the same meaning, shares a term or has a decision with
// it, and no other.
spec fn are_rows_of(rows: [Row], book: Thesaurus, id: Size) -> Bool {
  (every row in rows { row.is_true(book, id) })
    and (every other in 0..book.senses.size {
      (any row in rows { row.id == other })
        == (book.meaning_of[other] == book.meaning_of[id]
          or are_linked(book.senses[id], book.senses[other])
          or book.has_ruling_on(id, other))
    })
    and every i in 0..rows.size {
      every j in 0..i { rows[i].id != rows[j].id }
    }
}

pub fn Visit.new(book: Thesaurus, id: Size) -> Visit {
  require id < book.senses.size
  claim result.id == id and result.rows[0].id == id
  claim are_rows_of(result.rows, book, id)

  linked = linked_rows(book, id)
  verdicts = book.verdicts_on(id)
  unlinked = unlinked_rows(book, id, linked, verdicts)
  var rows: List<Row> = [Row { id, link: none, is_in_meaning: true }]
  rows.append(linked)
  rows.append(unlinked)
  prove are_rows_of(rows, book, id)
  spec unsorted = rows
  rows[1..].sort_by(row => not row.is_in_meaning)
  prove is_permutation(rows, unsorted)

  // Start on the first link, so that there's evidence to see.
  selected = min(1, rows.size - 1)
  Visit { id, rows: Frozen.of(rows), other_meanings: book.other_meanings(id), verdicts, selected }
}

fn linked_rows(book: Thesaurus, id: Size) -> List<Row> {
  require id < book.senses.size
  claim every row in result { row.id != id and row.is_true(book, id) }
  claim every other in 0..book.senses.size {
    (any row in result { row.id == other })
      == (other != id and are_linked(book.senses[id], book.senses[other]))
  }

  claim every i in 0..result.size {
    every j in 0..i { result[i].id != result[j].id }
  }

  neighbors = book.neighbors(id)
  rows = neighbors.map(neighbor => Row {
    id: neighbor.id,
    link: neighbor.link,
    is_in_meaning: book.meaning_of[neighbor.id] == book.meaning_of[id],
  })

  rows
}

// A sense that was decided to be different keeps its row, so that the decision can be seen.
fn unlinked_rows(
  book: Thesaurus,
  id: Size,
  linked: [Row],
  verdicts: Map<Size, Verdict>,
) -> List<Row> {
  require id < book.senses.size
  proved require every other, _ in verdicts { other < book.senses.size }
  claim every row in result {
    row.id < book.senses.size
      and row.link is none
      and row.is_in_meaning == (book.meaning_of[row.id] == book.meaning_of[id])
  }

  claim every other in 0..book.senses.size {
    (any row in result { row.id == other })
      == (other != id
        and (book.meaning_of[other] == book.meaning_of[id] or verdicts.has(other))
        and not any row in linked { row.id == other })
  }

  claim every i in 0..result.size {
    every j in 0..i { result[i].id != result[j].id }
  }

  var others = Set.of(book.meanings[book.meaning_of[id]].ids)
  others.extend(verdicts.keys())
  listed = Set.of(linked.map(row => row.id))
  prove every other: Size {
    listed.has(other) == any row in linked { row.id == other }
  }

  prove every other in 0..book.senses.size {
    others.has(other) == (book.meaning_of[other] == book.meaning_of[id] or verdicts.has(other))
  }

  unlinked = others.keys().filter(other => other != id and not listed.has(other))
  prove every other: Size {
    unlinked.has(other) == (others.has(other) and other != id and not listed.has(other))
  }

  rows = unlinked.map(other => Row {
    id: other,
    link: none,
    is_in_meaning: book.meaning_of[other] == book.meaning_of[id],
  })

  prove every at, other in unlinked { rows[at].id == other }
  rows
}

pub fn Visit.selected_row(self) -> read Row { @rows[@selected] }

// Selects this sense's row, if it has one.
pub fn Visit.select(edit self, id: Size) {
  if @rows.find_where(row => row.id == id) is some(at) { @selected = at }
}
