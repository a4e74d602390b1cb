import ./fixtures

test "capitals and accents don't make a second region, and a blank isn't one" {
  book = fixtures.of_rows(["a,Puno,,", "b,Áncash,,", "c,ANCASH,,", "d,,,"])
  expect book.regions.map(region => region.name) == ["Áncash", "Puno"]
}
