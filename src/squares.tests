import ./grid { Axis }

// Rows 2 and 3 are whole, and so are columns 2 to 4.
fn chamber() -> Grid {
  Grid { columns: Axis(19_000, 5000, 2000), rows: Axis(15_500, 5000, 2000) }
}

fn used(squares: Grid, list: Str?) -> Text {
  named = list.map(text => Selection.read(text) else panic("the list is well formed"))
  selection = choose(squares, named) catch lack { return "{lack}" }
  List
    .filled_by(100, at => Square { row: at / 10, column: at % 10 })
    .filter(square => selection.has(square))
    .map(square => "{square}")
    .join(" ")
}

test "every whole square is used by default" {
  expect used(chamber(), none) == "2:2 2:3 2:4 3:2 3:3 3:4"
}

test "squares and blocks may be named, in any order and more than once" {
  expect used(chamber(), "2:4") == "2:4"
  expect used(chamber(), "3:3-3:4,2:2-3:2,2:2") == "2:2 3:2 3:3 3:4"
  expect used(chamber(), "2:3-3:4") == "2:3 2:4 3:3 3:4"
}

test "a named square has to be whole" {
  expect used(chamber(), "2:2,2:1") == "square 2:1 isn't whole in it"
  expect used(chamber(), "1:2-3:3") == "square 1:2 isn't whole in it"
  expect used(chamber(), "2:2-4:4") == "square 4:4 isn't whole in it"
  expect used(chamber(), "2:2-2:9223372036854775807")
    == "square 2:9223372036854775807 isn't whole in it"
}

test "a picture may have no whole square" {
  narrow = Grid { ..chamber(), columns: Axis(6900, 5000, 2000) }
  expect used(narrow, none) == "it has no whole square"
  expect used(narrow, "2:2") == "it has no whole square"
}

test "a wrong list isn't read" {
  for wrong in [
    "", ",", "2", "2:", ":2", "2:2,", "2:2:2", "2:2-", "-2:2", "2:2-3", "2:2-3:3-4:4", "0:1", "1:0",
    "+1:1", "1.5:1", "a:b", "2:2;3:3", "3:2-2:3", "2:3-3:2", "1:99999999999999999999",
  ] {
    expect Selection.read(wrong) is none
  }
}

fn reached(left: Int, top: Int, right: Int, bottom: Int) -> Text {
  block = reach_of(Bounds { left, top, right, bottom }, chamber())
  "{block.top_left()}-{block.bottom_right()}"
}

test "a box reaches the squares that it overlaps or touches, even at a corner" {
  expect reached(2001, 2001, 6999, 6999) == "2:2-2:2"
  expect reached(2001, 2001, 7000, 6999) == "2:2-2:3"
  expect reached(2001, 2000, 6999, 6999) == "1:2-2:2"
  expect reached(2000, 2000, 7000, 7000) == "1:1-3:3"
}

test "a box reaches nothing beyond the grid" {
  expect reached(-90_000, -90_000, 90_000, 90_000) == "1:1-4:5"
}

test "a box between the used squares reaches none of them" {
  selection = Selection.read("2:2,2:4,3:2-3:4") else panic("the list is well formed")
  box = Bounds { left: 8000, top: 3000, right: 11_999, bottom: 6999 }
  expect selection.first_in(reach_of(box, chamber())) is none
  expect selection.first_in(reach_of(Bounds { ..box, right: 12_000 }, chamber()))
    == Square { row: 2, column: 4 }
}
