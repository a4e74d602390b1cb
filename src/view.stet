// What the screen shows, and what each key does.
import extra/term_ui as ui
import ./sense { Sense }

const columns = [
  ui.TableColumn { title: "Quechua" },
  ui.TableColumn { title: "Region" },
  ui.TableColumn { title: "Spanish" },
  ui.TableColumn { title: "English" },
]

// This runs again after every key, so change the state only inside a handler.
pub fn show(senses: [Frozen<Sense>], edit selected: Size) {
  selected = ui.table_list("senses", columns, senses.size, selected, (row, column) => {
    sense = senses[row]
    ui.label(
      [
        sense.form[..],
        sense.region_label(),
        sense.spanish.recorded[..],
        sense.english.recorded[..],
      ][column]
    )
  })

  if ui.is_pressed(:char('q'), help: "quit") { ui.quit() }
  ui.key_help()
}
