// What the screen shows, and what each key does.
import extra/term_ui as ui
import extra/tui { Style }
import ./drawing { Drawing }

pub fn show(drawing: Drawing) {
  ui.label(drawing.title)
  ui.canvas(
    (edit frame) => for point in drawing.points() {
      frame.put(point.x, point.y, "{drawing.at(point)}", Style {})
    }
  )
  if ui.is_pressed(:char('q'), help: "quit") { ui.quit() }
  ui.key_help()
}
