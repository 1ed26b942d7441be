// Types into the built program, PROGRAM, on a terminal of its own, and checks what it draws.
//
// Keep this to starting, a key or two and quitting. Test whole screens with a ui.Session.
import exec
import io
import net
import settings
import tasks
import extra/tui

const sandy_creek: Str = embed "../railways/sandy-creek.txt"

// Plays the program's output on `screen`, which is a terminal emulator, until that shows `text`.
fn wait_for(terminal: net.Conn, edit screen: tui.Pane, text: Str) {
  while not screen.frame(0).text().contains(text) {
    output = tasks.limit_waits(10s, () => terminal.next()) catch _ { none }
    _ = screen.push(output else panic("it didn't show {text}, but {screen.frame(0).text()}"))
  }
}

// Each step is some keys to press, and what the screen then has to show.
fn play(program: exec.Command, steps: [(Str, Str)]) {
  options = exec.Start {
    input: :terminal,
    output: :terminal,
    rows: 24,
    columns: 80,
    input_permit: exec.any_input(),
  }

  :started(child) = exec.start(program, options) else panic("it didn't start")
  terminal = Exec.stream(child, :input) else panic("it has no terminal")
  var screen = tui.Pane.new(80, 24, 0)
  for (keys, text) in steps {
    terminal.add(keys.bytes)
    wait_for(terminal, edit screen, text)
  }

  terminal.add("q".bytes)

  // Read to the end, since it can't end while the terminal's buffer is full.
  while tasks.limit_waits(10s, () => terminal.next()) is not none {}
  if not exec.wait_for_end(child) is :exited(0) { panic("it didn't end cleanly") }
}

// The most that a drawing may have: 26 farms, with 32 ways to each.
fn largest_drawing() -> Text {
  var cane = "    {"+-=-+  ".repeat(5)}", track = "@---{"+---+--".repeat(5)}"
  for letter in u8('A')..=u8('Z') {
    cane.add(" \"\" ")
    track.add("-{Char(letter)}--")
  }

  "title: Largest\n{cane}\n{track}"
}

fn main() {
  program = settings.program("PROGRAM") else panic("PROGRAM isn't set")
  play(program, [("", "Sandy Creek"), ("5", "#5 shut"), ("++++++", "the harvest is in!")])

  io.save("largest.txt", largest_drawing())
  play("{program} largest.txt", [
    ("", "Largest"),
    ("5", "Bridge 5: It's closed."),
    ("++++++", "the harvest is in!"),
  ])

  // Every loco has a farm, so most of the 26 are nobody's.
  play("{program} largest.txt", [
    ("f".repeat(26), "Nellie's driver, for Farm Z:"),
    ("\tf\tf", "Wattle's driver, for Farm A:"),
    ("++++++", "the harvest is in!"),
  ])

  // There are more locos than the list has rows for.
  locos = List.filled_by(20, id => "loco L{id}: {1 + id % 14}\n").join("")
  io.save("crowded.txt", sandy_creek + locos)
  play("{program} crowded.txt", [("", "+20 more"), ("++++++", "the harvest is in!")])
}
