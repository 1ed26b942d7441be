// Reads the text of a railway: a picture, and settings such as "loco Nellie: 12". What the
// picture's track means is left to layout.stet.
import unicode

pub data Point { x: Int, y: Int }

// `haul` is the most bins that it can pull.
pub data Loco { name: Text, haul: Size }

pub data Drawing {
  title: Text = "Cane Railway",
  rows: List<List<Char>> = [],
  // The line of the file that each row came from.
  line_numbers: List<Int> = [],
  farm_names: Map<Char, Text> = Map(),
  locos: List<Loco> = [],
  bins: Size = 60,
}

pub data Mistake { message: Text }

const usual_locos: List<Loco> = [
  Loco { name: "Nellie", haul: 12 },
  Loco { name: "Perth", haul: 8 },
  Loco { name: "Wattle", haul: 5 },
]

pub fn read(text: Str) -> Drawing {
  var drawing = Drawing {}
  for index, line in text.trim_prefix("\u{feff}").lines() {
    line_number = index + 1
    if line.cut(':') is (key, some(value)) {
      drawing.set(key.trim(), value.trim(), line_number)
    } else if not (line.is_blank() and drawing.rows.is_empty()) {
      drawing.add_row(line.trim_end(), line_number)
    }
  }

  while drawing.rows.last() is some(row) and row.is_empty() {
    _ = drawing.rows.pop()
    _ = drawing.line_numbers.pop()
  }

  if drawing.locos.is_empty() { drawing.locos = usual_locos }
  drawing
}

// Beyond the picture's edges, everything is blank.
pub fn Drawing.at(self, point: Point) -> Char {
  row = @rows.get(point.y) else return ' '
  row.get(point.x) else ' '
}

// Every point of the picture, in reading order.
pub fn Drawing.points(self) -> List<Point> {
  var points = List<Point>()
  for y, row in @rows {
    for x in 0..row.size { points.push(Point { x, y }) }
  }

  points
}

pub fn Drawing.mistake(self, point: Point, message: Str) -> Mistake {
  Mistake { message: "line {@line_numbers[point.y]}, column {point.x + 1}: {message}" }
}

fn Drawing.add_row(edit self, line: Str, line_number: Int) {
  row = line.char_list()
  if not row.all(char => takes_one_column(char)) {
    fail on_line(line_number, "each character has to be one column wide, so use spaces for tabs")
  }

  @rows.push(row)
  @line_numbers.push(line_number)
}

fn Drawing.set(edit self, key: Str, value: Str, line_number: Int) {
  match key.cut(' ') {
    ("title", none) if not value.is_empty() => @title = value
    ("bins", none) => @bins = read_count(value, line_number)
    ("farm", some(letter))
      if letter.size == 1 and letter[0] is 'A'..='Z' and not value.is_empty() =>
        @farm_names[Char(letter[0])] = value
    ("loco", some(spaced)) => {
      name = spaced.trim()
      if @locos.any(loco => loco.name == name) {
        fail on_line(line_number, "there's already a loco called {name}")
      }

      if not takes_one_column(name.char_list()[0]) {
        fail on_line(line_number, "a loco is shown by its initial, which has to be one column wide")
      }

      @locos.push(Loco { name, haul: read_count(value, line_number) })
    }
    else => fail on_line(
      line_number,
      "a line with a colon has to be title: NAME, farm LETTER: NAME, loco NAME: BINS or bins: BINS",
    )
  }
}

fn takes_one_column(char: Char) -> Bool {
  not char.is_unsafe_to_print() and unicode.char_width(char) == 1
}

fn read_count(text: Str, line_number: Int) -> u32 {
  if text.to_int() is some(number) and u32.of(number) is some(count) and count > 0 { return count }
  fail on_line(line_number, "expected a number of bins from 1 to {u32.max_value()}")
}

fn on_line(line_number: Int, message: Str) -> Mistake {
  Mistake { message: "line {line_number}: {message}" }
}
