// Railways for other tests to run.
import random

pub const sandy_creek: Str = embed "../railways/sandy-creek.txt"

// A small, crowded railway: a few lines that branch off one trunk, with loops and farms strewn
// along them. Places often touch each other, and trains are often longer than the gaps between
// them.
pub fn random_railway(seed: u64) -> Text {
  var rng = random.new(seed), text = "", letter = u8('A')
  line_count = rng.between(1, 3)
  mill_line = rng.below(line_count)
  for line in 0..line_count {
    trunk = if line > 0 { "  |" } else { "   " }
    var cane = copy trunk
    var above = trunk + " "
    var track = if line == mill_line { "@-+-" } else { "  +-" }
    cane.add(" ")
    pieces = rng.between(1, 6)
    for piece in 1..=pieces {
      is_farm = piece == pieces or rng.below(3) == 0
      gap = "-".repeat(
        if is_farm and track.ends_with("+") { rng.between(1, 3) } else { rng.between(0, 4) }
      )
      track.add(gap)
      if is_farm {
        above.add(" ".repeat(track.size - above.size) + "\"")
        cane.add(" ".repeat(track.size - cane.size) + "\"")
        track.add("{Char(letter)}-")
        letter += 1
      } else {
        if track.ends_with("+") { track.add("-") }
        road = "+{"-".repeat(rng.between(0, 7))}+"
        above.add(" ".repeat(track.size - above.size) + road)
        track.add(road)
      }
    }

    text.add("{cane}\n{above}\n{track}\n")
    text.add("{if line + 1 < line_count { "  | " } else { "    " }}{"\"".repeat(track.size)}\n")
  }

  for loco in 0..rng.between(1, 5) { text.add("loco L{loco}: {rng.between(1, 10)}\n") }
  text + "bins: {rng.between(1, 50)}"
}
