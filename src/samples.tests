// Railways for other tests to run.
import random
import ./layout { FarmId, Layout }

pub const sandy_creek: Str = embed "../railways/sandy-creek.txt"
pub const mulgrave: Str = embed "../railways/mulgrave.txt"
pub const goondi: Str = embed "../railways/goondi.txt"

// Sandy Creek's locos.
pub const nellie = 0
pub const homebush = 1
pub const perth = 2
pub const tully = 3
pub const wattle = 4

// Lets a test draw cane as ' in place of ". Three of those at the start of a line would end a long
// string, and escaping them would put the picture's columns out of line.
pub fn with_cane(picture: Str) -> Text { picture.replace("'", "\"") }

pub fn farm_called(layout: Layout, name: Str) -> FarmId {
  layout.farms.find_where(farm => farm.name == name) else panic("there's no such farm")
}

// Only Pip is short enough for the loop.
pub fn one_loop() -> Text {
  picture = """
              +---+         ''''''''''''''''''''''''
    @---------+---+--------------A  ''''''''''''''''
    farm A: Abbott
    loco Ivy: 9
    loco Tom: 9
    loco Pip: 2
    """
  with_cane(picture)
}

// The ways to A are 12 and 40 long, to B 24 and 28, and to C 18 and 34. Bridge 1 is the upper one.
pub fn ring(locos: [Str]) -> Text {
  picture = """
            ''''''    ''''''
         +----A--=--------B
         |                |
    @----+                |
         |                |
         +------=---C-----+
                  ''''''
    """
  with_cane(picture) + locos.map(name => "\nloco {name}: 6").join("")
}

// The last loco of `long_and_short`. She's called Nellie, as Sandy Creek's first is.
pub const long_loco = 4

// The long loco is too long for every loop, and the others can keep the line busy between them.
pub fn long_and_short() -> Text {
  picture = """
             +----+    +---+  +-----+
    @--------+----+----+---+--+-----+------------A
    loco Pip: 4
    loco Tom: 4
    loco Ivy: 4
    loco Ada: 5
    loco Nellie: 12
    """
  "{"\"".repeat(46)}\n".repeat(3) + picture
}

// A line that parts so many times into a plain road and one with a bridge.
pub fn pairs_of_roads(count: Size) -> Text {
  "    {"+-=-+  ".repeat(count)}{"\"".repeat(6)}\n@---{"+---+--".repeat(count)}--A"
}

// One of each kind.
pub fn random_railways(seed: u64) -> List<Text> { [random_railway(seed), random_network(seed)] }

// A small, crowded railway: a few lines that branch off one trunk, with loops and farms strewn
// along them. Places often touch each other, and trains are often longer than the gaps between
// them.
pub fn random_railway(seed: u64) -> Text {
  var rng = random.new(seed), text = "", letter = u8('A')
  line_count = rng.between(1, 3)
  mill_line = rng.below(line_count)
  for line in 0..line_count {
    trunk = if line > 0 { "  |" } else { "   " }
    var cane = copy trunk
    var above = trunk + " "
    var track = if line == mill_line { "@-+-" } else { "  +-" }
    cane.add(" ")
    pieces = rng.between(1, 6)
    for piece in 1..=pieces {
      is_farm = piece == pieces or rng.below(3) == 0
      gap = "-".repeat(
        if is_farm and track.ends_with("+") { rng.between(1, 3) } else { rng.between(0, 4) }
      )
      track.add(gap)
      if is_farm {
        above.add(" ".repeat(track.size - above.size) + "\"")
        cane.add(" ".repeat(track.size - cane.size) + "\"")
        track.add("{Char(letter)}-")
        letter += 1
      } else {
        if track.ends_with("+") { track.add("-") }
        road = "+{"-".repeat(rng.between(0, 7))}+"
        above.add(" ".repeat(track.size - above.size) + road)
        track.add(road)
      }
    }

    text.add("{cane}\n{above}\n{track}\n")
    text.add("{if line + 1 < line_count { "  | " } else { "    " }}{"\"".repeat(track.size)}\n")
  }

  for loco in 0..rng.between(1, 5) { text.add("loco L{loco}: {rng.between(1, 10)}\n") }
  text + "bins: {rng.between(1, 50)}"
}

// A small, crowded railway whose lines meet again.
pub fn random_network(seed: u64) -> Text {
  var rng = random.new(seed)
  loop {
    text = random_grid(edit rng)
    _ = layout.read(text) catch _ { continue }
    return text
  }
}

// Lines between some of the neighbors on a grid of places, which may touch each other. It may well
// be refused, for track that's cut off, a farm with no cane, or too many ways.
pub fn random_grid(edit rng: random.Rng) -> Text {
  var columns: List<Int> = [1], rows: List<Int> = [1]
  for at in 0..rng.between(1, 3) { columns.push(columns[at] + rng.between(1, 11)) }
  for at in 0..rng.between(1, 2) { rows.push(rows[at] + rng.between(1, 4)) }
  var picture =
    List.filled(rows[rows.size - 1] + 2, List.filled(columns[columns.size - 1] + 2, ' '))
  for edit row in picture {
    for edit char in row {
      if rng.below(12) == 0 { char = '"' }
    }
  }

  var letter = u8('Z')
  for down, y in rows {
    for across, x in columns {
      picture[y][x] = '+'
      if rng.below(3) == 0 {
        (picture[y][x], picture[y + 1][x + 1]) = (Char(letter), '"')
        letter -= 1
      }

      if across > 0 and rng.below(6) > 0 {
        lay_line(edit picture, edit rng, columns[across - 1], x, y)
      }

      if down > 0 and rng.below(4) > 0 {
        for between in rows[down - 1] + 1..y { picture[between][x] = '|' }
      }
    }
  }

  picture[rows[rng.below(rows.size)]][columns[rng.below(columns.size)]] = '@'
  var text = picture.map(row => row.map(char => "{char}").join("") + "\n").join("")
  for loco in 0..rng.between(1, 5) { text.add("loco L{loco}: {rng.between(1, 10)}\n") }
  text + "bins: {rng.between(1, 50)}"
}

// Lays track between two places on a row, perhaps with a passing loop or a bridge, or both.
fn lay_line(edit picture: List<List<Char>>, edit rng: random.Rng, west: Int, east: Int, y: Int) {
  for x in west + 1..east { picture[y][x] = '-' }
  if east - west >= 5 and rng.below(2) == 0 {
    for x in west + 2..=east - 2 { picture[y - 1][x] = '-' }
    for x in [west + 2, east - 2] { (picture[y - 1][x], picture[y][x]) = ('+', '+') }
  }

  // Where this isn't between two rails, it breaks the line.
  if east - west >= 4 and rng.below(2) == 0 { picture[y][rng.between(west + 2, east - 2)] = '=' }
}
