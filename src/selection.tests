import ./desk { Desk, down, left, right, up }

test "the arrows go round the trains" {
  var desk = Desk.new()
  expect desk.press(down).contains("Homebush's driver")
  expect desk.press(up + up).contains("Wattle's driver")
  expect desk.press("\t").contains("Nellie's driver")
}

test "from a train, ← selects the last loop, and → goes round to the first" {
  var desk = Desk.new()
  expect desk.press(left).contains("Loop 6:")
  expect desk.press(right).contains("Loop 1:")
}

test "from a loop, ↑ selects the last train, and ↓ the first" {
  (key, name) = each((up, "Wattle"), (down, "Nellie"))
  var desk = Desk.new()
  expect desk.press(right + right).contains("Loop 2:")
  expect desk.press(key).contains("{name}'s driver:")
}

test "w selects a waiting train, and marks the one that it's waiting for" {
  var desk = Desk.new()
  expect desk.press("w").contains("Nellie's driver")
  desk.watch(5)
  screen = desk.press("w")
  expect screen.contains("Homebush's driver: I'm following Nellie")
  expect screen.lines()
      .filter(line => line.contains("◂ expected"))
      .map(line => line.contains("Nellie"))
    == [true]
}

test "from a loop, w selects the first in the list who's waiting" {
  var desk = Desk.with_perth_entering_loop()
  expect desk.press(down.repeat(3)).contains("Tully's driver:")
  expect desk.press(right).contains("Loop 1:")
  expect desk.press("w").contains("Homebush's driver:")
}

test "on a railway with no loop, the keys for loops do nothing" {
  var desk = Desk.new("@---A\"\"")
  before = desk.screen()
  for key in [left, right, "1", "c"] { expect desk.press(key) == before }
}
