import random
import ./grid { Axis }

fn circle(x: Int, y: Int, radius: Int) -> Spot {
  Spot { x: 100 * x, y: 100 * y, radius: 100 * radius }
}

// Two rows of three squares, and a partial fourth column. Each square holds a millionth of a mL.
fn two_rows() -> Grid {
  Grid { columns: Axis(35_000, 10_000, 0), rows: Axis(20_000, 10_000, 0) }
}

// Clump 1 is at 86, 50 in square 1:1, and just touches 1:2. Clump 2 is at 324, 150, in square 2:4.
fn slide() -> Census {
  census.of([
    circle(20, 20, 5),
    circle(200, 20, 5),
    circle(250, 150, 5),
    circle(330, 20, 5),
    circle(80, 50, 8),
    circle(92, 50, 8),
    circle(320, 150, 6),
    circle(328, 150, 6),
  ])
}

fn request_of(list: Str?, lines: Str) -> Request {
  Request {
    sample: Sample(10_000, 1.0, 100.0, 1.0),
    named: list.map(text => Selection.read(text) else panic("the list is well formed")),
    verdicts: verdicts.read("picture,clump,row,column,x,y,cells\n{lines}"),
  }
}

fn answer(list: Str?, lines: Str = "") -> Text {
  of(slide(), two_rows(), request_of(list, lines)).wording() catch e { "{e}" }
}

test "an unjudged clump only matters if it reaches a used square" {
  expect answer(none) == "at least 500,000 cells/mL, 1 clump to judge"
  expect answer("1:2") == "at least 0 cells/mL, 1 clump to judge"
  expect answer("1:3-2:3,1:3") == "1,000,000 cells/mL"
}

test "judged cells count in the square that the teacher gives them" {
  expect answer(none, "a,1,1,1,86,50,3") == "1,000,000 cells/mL"
  expect answer(none, "a,1,1,1,86,50,0\na,2,2,4,324,150,9") == "500,000 cells/mL"
  expect answer("1:2", "a,1,1,1,86,50,3") == "0 cells/mL"
  expect answer("1:2", "a,1,1,1,86,50,3\na,1,1,2,86,50,2") == "2,000,000 cells/mL"
}

test "a verdict has to fit, even in a square that isn't used" {
  for (line, reason) in [
    ("a,3,1,1,86,50,2", "there's no clump 3"),
    ("a,2,1,1,86,50,2", "clump 2 is at 324, 150, and not 86, 50"),
    ("a,1,1,1,87,50,2", "clump 1 is at 86, 50, and not 87, 50"),
    ("a,1,1,1,86,49,2", "clump 1 is at 86, 50, and not 86, 49"),
    ("a,1,2,1,86,50,0", "clump 1 doesn't reach square 2:1"),
    ("a,2,2,9223372036854775807,324,150,2", "clump 2 doesn't reach square 2:9223372036854775807"),
  ] {
    expect answer("2:3", "a,1,1,2,86,50,1\n{line}") == "the verdict on line 3 doesn't fit: {reason}"
  }
}

// A row or a column, for the model below.
data Strip { number: Int, from: Int, to: Int }

fn strips_by_hand(extent: Int, spacing: Int, crossing: Int) -> List<Strip> {
  var from = crossing, strips = List<Strip>()
  while from > 0 { from -= spacing }
  while from < extent {
    strips.push(Strip { number: strips.size + 1, from, to: from + spacing })
    from += spacing
  }

  strips
}

fn Strip.is_touched(self, clump: Clump, center: fn(Spot) -> Int) -> Bool {
  clump.spots.any(member => center(member) - member.radius <= @to)
    and clump.spots.any(member => center(member) + member.radius >= @from)
}

fn Strip.counts(self, far_edge: Int, extent: Int) -> Bool {
  @from <= far_edge and (far_edge < @to or @to >= extent)
}

// All lengths are whole pixels, so boxes often just touch a line, and lines are often on the edge.
test "the concentration agrees with a count by hand, on any grid" (seed: u32) {
  var rng = random.new(seed)
  (spacing, x, y) = (1000 * (1 + rng.below(5)), 500 * rng.below(20), 500 * rng.below(20))
  found = census.of(List.filled_by(rng.below(60), _ => Spot {
    ..circle(rng.below(150), rng.below(100), 2 + rng.below(6)),
    shape: if rng.chance(0.1) { :irregular } else { :round },
  }))

  (is_named, share_judged) = (rng.chance(0.5), [0.0, 0.5, 1.0][rng.below(3)])
  var list = List<Text>(), lines = "", cells = 0, judged = Set<Int>(), in_the_way = Set<Int>()
  for row in strips_by_hand(10_000, spacing, y) {
    for column in strips_by_hand(15_000, spacing, x) {
      is_in_picture =
        row.from >= 0 and row.to <= 10_000 and column.from >= 0 and column.to <= 15_000
      is_wanted = is_in_picture and (not is_named or list.is_empty() or rng.chance(0.3))
      if is_wanted {
        list.push("{row.number}:{column.number}")
        cells += found.cells.count(
          cell => row.counts(cell.y + cell.radius, 10_000)
            and column.counts(cell.x + cell.radius, 15_000)
        )
      }

      for at, clump in found.clumps {
        if not row.is_touched(clump, member => member.y)
            or not column.is_touched(clump, member => member.x) {
          continue
        }

        if is_wanted { in_the_way.add(at + 1) }
        if not rng.chance(share_judged) { continue }

        (middle, seen) = (clump.middle(), rng.below(4))
        lines.add(
          "a,{at + 1},{row.number},{column.number},{middle.x / 100},{middle.y / 100},{seen}\n"
        )
        judged.add(at + 1)
        if is_wanted { cells += seen }
      }
    }
  }

  twice = (list.reversed() + list).join(",")
  layout = Grid { columns: Axis(15_000, spacing, x), rows: Axis(10_000, spacing, y) }
  result = of(found, layout, request_of(if is_named { twice[..] } else { none }, lines))
  expect result.used.map(line => "{line.square}") == list
  expect result.counted + result.judged == cells
  expect result.to_judge == in_the_way.difference(judged).keys().sorted()
  expect result.per_ml.to_int() == (2_000_000 * cells + list.size) / (2 * list.size)
  expect result.wording().starts_with("at least ") == not judged.has_all(in_the_way)
}
