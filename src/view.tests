// A Session runs the view with no terminal.

test "each sense is shown with its region" {
  senses = [
    Sense.new(2, "unu", "Cusco", "agua", "water"),
    Sense.new(3, "inti", "", "sol", "sun"),
  ].map(sense => Frozen.of(sense))
  var selected: Size = 0, session = ui.Session.new((60, 10))
  frame =
    session.render((edit provider) => with ui.View = edit provider { show(senses, edit selected) })
  expect frame.text().contains("Cusco") and frame.text().contains("(no region)")
}
