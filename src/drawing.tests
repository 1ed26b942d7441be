import ./desk { Desk }
import ./samples

fn complaint(text: Str) -> Text {
  _ = read(text) catch mistake { return mistake.message }
  "none"
}

test "settings may stand above or below the picture" {
  drawing =
    read("title: Mossman\r\n\r\n@--A\r\n\r\nfarm A: Abbott\r\nloco Old Ivy: 7\r\nbins: 9\r\n")
  expect drawing.title == "Mossman" and drawing.bins == 9
  expect drawing.locos == [Loco { name: "Old Ivy", haul: 7 }]
  expect drawing.farm_names['A'] == "Abbott"
  expect drawing.rows == ["@--A".char_list()] and drawing.line_numbers == [3]
}

test "a picture alone gets three locos and 60 bins" {
  drawing = read("@--A")
  expect drawing.locos.size == 3 and drawing.bins == 60
}

test "all around the picture is blank" {
  drawing = read("@-\n|")
  expect drawing.at(Point { x: 1, y: 0 }) == '-'
  expect drawing.at(Point { x: each(-1, 1, 2), y: each(-1, 1, 2) }) == ' '
}

test "a bad setting is refused, with its line" {
  count = each("0", "-1", "", "many", "4294967296")
  expect complaint("@\n{each("bins", "loco Ivy")}: {count}")
    == "line 2: expected a number of bins from 1 to 4294967295"
  expect complaint("loco Ivy: 1\nloco Ivy: 2") == "line 2: there's already a loco called Ivy"
}

test "a setting that isn't known is refused" {
  line = each("speed: 3", "farm a: Abbott", "farm AB: Abbott", "farm A:", "loco: 3", "title:")
  expect complaint(line).starts_with("line 1: a line with a colon has to be")
}

test "a character that would put the columns out of line is refused" {
  expect complaint("@{each("\t", "\x1b", "蔗", "e\u{301}")}-A").contains("one column wide")
}

test "a loco is refused if its initial wouldn't take up just its own place on the map" {
  expect complaint("@-A\nloco {each("🚂 Thomas", "蔗号", "\u{200b}Ivy", "\x1bIvy")}: 4")
    == "line 2: a loco is shown by its initial, which has to be one column wide"
  expect complaint("@-A\nloco {each("Thomas 🚂", "Émile", "E\u{301}mile", "№ 1")}: 4") == "none"
}

test "a byte order mark, or a name for a farm that isn't drawn, leaves the screen as it was" {
  var plain = Desk.new(samples.mulgrave)
  var changed = Desk.new(each("\u{feff}" + samples.mulgrave, samples.mulgrave + "farm Z: Zed\n"))
  for _ in 0..100 {
    expect changed.frame().runs() == plain.frame().runs()
    changed.watch(1)
    plain.watch(1)
  }
}
