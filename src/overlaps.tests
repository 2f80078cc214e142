fn circle(x: Int, y: Int, radius: Int) -> Spot { Spot { x, y, radius } }

test "a spot that was found at several scales is kept once, at its largest" {
  found = [circle(1000, 1000, 480), circle(1010, 990, 500), circle(995, 1000, 490)]
  expect merge_repeats(found) == [circle(1010, 990, 500)]
  expect merge_repeats([found[0], found[0]]) == [found[0]]
  expect merge_repeats([]).is_empty()
}

test "a nucleus is merged into its cell" {
  expect merge_repeats([circle(2050, 2000, 400), circle(2000, 2000, 1000)])
    == [circle(2000, 2000, 1000)]
}

test "spots that only overlap aren't merged" {
  expect merge_repeats([circle(1000, 1000, 500), circle(1251, 1000, 500)]).size == 2
}

test "a doubtful spot isn't merged into a round one" {
  doubtful = Spot { x: 1000, y: 1000, radius: 490, shape: :irregular }
  expect merge_repeats([circle(1000, 1000, 500), doubtful]).size == 2
}

test "a spot isn't dropped in favor of one that's dropped itself" {
  row = List.filled_by(9, at => circle(1000 + 250 * at, 1000, 500))
  expect merge_repeats(row) == List.filled_by(5, at => row[2 * at])

  // The nucleus is well off the center of the one that's kept.
  found = [circle(2000, 2000, 1000), circle(2400, 2000, 900), circle(2550, 2000, 400)]
  expect merge_repeats(found) == [found[0], found[2]]
}

test "a spot is dropped only in favor of one that's the same thing" (circles: [(u8, u8, u8)]) {
  found = circles.map(((x, y, radius)) => circle(x, y, radius))
  kept = merge_repeats(found)
  for each in found {
    expect kept.any(other => other.is_same_as(each) and other.radius >= each.radius)
  }
}
