// Draws counting chambers with grids of any shade, and compares the count with what was drawn.
import random
import ./census { Census }
import ./criteria { Criteria }
import ./detect
import ./geometry { Circle, Point, direction }
import ./picture { Picture, Tone }
import ./slides { Layer, Ruled, Slide, between, filled, in_tone }
import ./spot { Spot }

const side = 160

// `heaped` has the cells that overlap others, and `lone` has the rest.
pub type Chamber {
  rng: random.Rng,
  grid: Ruled,
  slide: Slide,
  outlines: Slide = Slide(side, side),
  lone: List<Circle> = [],
  heaped: List<Circle> = [],
}

// An empty one, with pale lines that are under 6 pixels wide and at least 30 apart.
pub fn Chamber.new(seed: Int) -> Chamber {
  var rng = random.new(seed)
  lamp = between(edit rng, 110.0, 220.0)
  grid = Ruled {
    crossing: Point { x: between(edit rng, 0.0, 100.0), y: between(edit rng, 0.0, 100.0) },
    along: direction(if rng.chance(0.7) { 0.0 } else { rng.float() }),
    spacing: between(edit rng, 30.0, 100.0),
    width: between(edit rng, 1.0, 5.95),
    gray: between(edit rng, lamp + 10.0, 255.0),
  }

  Chamber { rng, grid, slide: Slide(side, side, lamp) }
}

fn Chamber.between(edit self, low: F64, high: F64) -> F64 { between(edit @rng, low, high) }

// `contrast` is in levels of gray.
fn Chamber.paint(edit self, cell: Circle, contrast: F64, rim: F64 = filled) {
  @slide.ring(cell, rim, contrast / @slide.lamp)
  @outlines.ring(cell, rim, 1.0)
}

// Returns a place that's wholly in the picture and clear of every cell, if it hits on one.
fn Chamber.room_for(edit self, radius: F64) -> Circle? {
  far = F64(side) - radius
  center = Point { x: @between(radius, far), y: @between(radius, far) }
  is_clear = (@lone + @heaped).all(other => other.gap_to(center) > radius + 5.0)
  if is_clear { Circle { center, radius } } else { none }
}

// Adds lone cells, filled and outlined.
pub fn Chamber.scatter(edit self, min_radius: F64 = 5.0) {
  for _ in 0..16 {
    cell = @room_for(@between(min_radius, 15.0)) else continue
    @paint(cell, @between(30.0, 100.0), if @rng.chance(0.3) { @between(2.0, 3.5) } else { filled })
    @lone.push(cell)
  }
}

// The picture, and the tone of its cells.
pub fn Chamber.photo(self, layer: Layer) -> (Picture, Tone) {
  var rng = copy @rng, slide = copy @slide
  slide.rule(@grid, layer, @outlines)
  tone = Tone.all[rng.below(2)]
  (in_tone(slide.photo(F64(rng.below(3) * 2), rng.below(1000)), tone), tone)
}

fn Chamber.count(self, layer: Layer) -> Census {
  (photo, tone) = @photo(layer)
  census.of(detect.find(photo, Criteria { tone }).spots)
}

fn is_on(found: Spot, drawn: [Circle]) -> Bool {
  drawn.any(cell => cell.gap_to(found.circle().center) < 0.0)
}

// Expects that each lone cell is counted once or set aside, that each heaped one is set aside, and
// that no bare slide is listed. A counted cell has to be within `error` pixels of its true edge.
// Returns how many lone cells were set aside.
fn Chamber.check(self, layer: Layer, error: F64) -> Int {
  counted = @count(layer)
  set_aside = counted.clumps.flat_map(clump => clump.spots)
  for cell in counted.cells {
    expect @lone.any(drawn => drawn.differs_by(cell.circle()) < error)
  }

  for piece in set_aside {
    expect (@lone + @heaped).any(drawn => drawn.gap_to(piece.circle().center) < @grid.width)
  }

  for drawn in @heaped {
    expect set_aside.any(piece => drawn.gap_to(piece.circle().center) < piece.circle().radius)
  }

  for drawn in @lone {
    times_counted = counted.cells.count(cell => is_on(cell, [drawn]))
    expect times_counted + Int(set_aside.any(piece => is_on(piece, [drawn]))) == 1
  }

  @lone.size - counted.cells.size
}

test "an empty chamber with pale lines has nothing in it" {
  counted = Chamber(each(0..150)).count(:under)
  expect counted.cells.is_empty() and counted.clumps.is_empty()
}

test "a lone cell on a pale grid is counted at its true size, as often as on a dark one" {
  set_time_limit(120s)
  layer = each(Layer.under, Layer.through)
  var drawn = 0, set_aside = 0, set_aside_if_dark = 0
  for seed in 0..80 {
    var chamber = Chamber(seed)
    chamber.scatter()
    drawn += chamber.lone.size
    set_aside += chamber.check(layer, error: if layer is :under { 0.6 } else { 1.2 })
    chamber.grid.gray = 0.75 * chamber.slide.lamp
    set_aside_if_dark += chamber.lone.size - chamber.count(layer).cells.size
  }

  expect set_aside <= set_aside_if_dark and 100 * set_aside <= drawn
}

// README.md asks for lines that are under a third of a cell's width.
test "a cell with a pale line drawn over it is counted once or set aside" {
  var chamber = Chamber(each(0..150))
  chamber.scatter(min_radius: max(5.0, 1.5 * chamber.grid.width))
  _ = chamber.check(:over, error: 2.0)
}

test "cells that fill a square of a pale grid are one clump, which takes in no other cell" {
  var chamber = Chamber(each(0..80))
  (spacing, radius) = (chamber.between(45.0, 90.0), chamber.between(5.0, 11.0))
  (grid, inset) = (chamber.grid, radius + chamber.between(0.0, 7.0))
  corner = Point { x: 80.0, y: 80.0 }
    .moved(grid.along, -spacing / 2.0)
    .moved(grid.along.quarter_turned(), -spacing / 2.0)
  chamber.grid = Ruled { ..grid, crossing: corner, spacing }

  gaps =
    ((spacing - 2.0 * inset) / (chamber.between(1.4, 1.9) * radius)).ceil().to_int_clamped(1, 99)
  (pitch, contrast) = ((spacing - 2.0 * inset) / F64(gaps), chamber.between(30.0, 100.0))
  for at in 0..(gaps + 1) * (gaps + 1) {
    center = corner
      .moved(grid.along, inset + pitch * F64(at % (gaps + 1)))
      .moved(grid.along.quarter_turned(), inset + pitch * F64(at / (gaps + 1)))
    chamber.paint(Circle { center, radius }, contrast)
    chamber.heaped.push(Circle { center, radius })
  }

  chamber.scatter()
  expect chamber.check(:under, error: 0.6) == 0 and chamber.count(:under).clumps.size == 1
}

test "a faint cell with a dark nucleus or a dark neighbor is found on a pale grid" {
  var chamber = Chamber(each(0..80))
  for _ in 0..8 {
    radius = chamber.between(8.0, 14.0)
    center = (chamber.room_for(2.0 * radius) else continue).center
    if chamber.rng.chance(0.5) {
      chamber.paint(Circle { center, radius }, chamber.between(28.0, 45.0))
      chamber.paint(Circle { center, radius: chamber.between(1.0, radius - 5.0) }, 105.0)
      chamber.lone.push(Circle { center, radius })
    } else {
      (way, offset) = (direction(chamber.rng.float()), chamber.between(0.55, 0.95) * radius)
      for (sense, contrast) in [(1.0, chamber.between(28.0, 45.0)), (-1.0, 105.0)] {
        cell = Circle { center: center.moved(way, sense * offset), radius }
        chamber.paint(cell, contrast)
        chamber.heaped.push(cell)
      }
    }
  }

  _ = chamber.check(:under, error: 1.5)
}

// The slide between rows of cells, or between the last row and the edge, is thin, straight and
// pale.
test "the gaps in a regular crowd aren't taken for a pale grid" {
  var chamber = Chamber(each(0..60))
  chamber.grid.gray = chamber.slide.lamp
  (radius, contrast) = (chamber.between(5.0, 20.0), chamber.between(30.0, 100.0))
  is_sheet = chamber.rng.chance(0.5)
  pitch = 2.0 * radius
    + if is_sheet { chamber.between(-3.0, -1.0) } else { chamber.between(3.5, 7.0) }
  first = radius + chamber.between(0.0, 6.0)
  count = 1 + ((F64(side) - radius - first) / pitch).to_int_clamped()
  for at in 0..count * count {
    center = Point { x: first + pitch * F64(at % count), y: first + pitch * F64(at / count) }
    chamber.paint(Circle { center, radius }, contrast)
    edit drawn = if is_sheet { chamber.heaped } else { chamber.lone }
    drawn.push(Circle { center, radius })
  }

  expect chamber.check(:under, error: 0.6) == 0
}

// Moves the grid so that a line of either shade runs along any of the edges, or one along each of
// two. It may be tilted a little, and be partly beyond the edge.
pub fn Chamber.crop(edit self) {
  if @rng.chance(0.5) { @grid.gray = @slide.lamp - @between(25.0, 100.0) }
  [x, y] = [0, 1].map(_ => {
    inset = @between(-0.5, 0.5) * @grid.width
      + if @rng.chance(0.3) { 0.0 } else { @between(0.0, 10.0) }
    if @rng.chance(0.5) { inset } else { F64(side) - inset }
  }) else panic("there are two")

  @grid.crossing = Point { x, y }
  @grid.along = direction(if @rng.chance(0.7) { 0.0 } else { @between(-0.005, 0.005) })

  // Dark lines of 4 pixels or more may be listed wherever they cross, so those only cross here.
  if @grid.gray < @slide.lamp and @grid.width >= 4.0 { @grid.spacing = 400.0 }
}

test "neither a line nor the slide beyond it is listed, however near the edge it runs" {
  var chamber = Chamber(each(0..300))
  chamber.crop()
  counted = chamber.count(:under)
  expect counted.cells.is_empty() and counted.clumps.is_empty()
}

test "a line along the edge makes no difference to the cells that are clear of it" {
  var chamber = Chamber(each(0..150))
  chamber.crop()
  chamber.grid.spacing = 400.0
  chamber.scatter()
  (counted, grid) = (chamber.count(:under), chamber.grid)
  for drawn in chamber.lone {
    offset = drawn.center.moved(grid.crossing, -1.0)
    distance = min(offset.dot(grid.along).abs(), offset.dot(grid.along.quarter_turned()).abs())
    is_clear = distance > drawn.radius + grid.width / 2.0 + 2.0
    is_set_aside = counted.clumps.any(clump => clump.spots.any(piece => is_on(piece, [drawn])))
    expect counted.cells.count(cell => is_on(cell, [drawn])) + Int(is_set_aside) == 1
    if is_clear {
      expect counted.cells.any(cell => drawn.differs_by(cell.circle()) < 0.6)
    }
  }

  expect counted.cells.all(cell => is_on(cell, chamber.lone))
  expect counted.clumps.all(clump => clump.spots.any(piece => is_on(piece, chamber.lone)))
}
