import ./fixtures

test "an opened meaning lists all its senses first, and has a link for each neighbor" (
  rows: List<fixtures.Row>,
) {
  book = fixtures.of_drawn(rows)
  for id, at in book.meaning_of {
    shown = Visit.new(book, id).rows
    members = book.meanings[at].ids
    expect shown.first_items(members.size).map(row => row.id).sorted() == members
    expect shown.all(row => row.is_in_meaning == members.has(row.id))
    expect shown.filter(row => row.link is not none).map(row => row.id).sorted()
      == book.neighbors(id).map(neighbor => neighbor.id).sorted()
  }
}
