// A painted slide that knows what's on it, so that a count can be checked against that.
import random
import ../census { Census }
import ../criteria { Criteria }
import ../detect { Findings }
import ../geometry { Circle, Point, direction }
import ../picture { Picture, Tone }
import ../slides { Ink, Layer, Ruled, Slide, filled, in_tone }
import ../spot { Spot }

// How a cell is painted. `rim` is its thickness, and `shade` is the share of the light that it
// stops.
pub data Look { rim: F64 = filled, shade: F64, ink: Ink = :opaque }

// `heaped` has the cells that overlap others, and `lone` has the rest. Those that are scattered are
// more than `gap` pixels from any other. `painted` has all that would hide a grid that's under it.
pub data Scene {
  rng: random.Rng,
  side: F64,
  slide: Slide,
  gap: F64 = 6.0,
  lone: List<Circle> = [],
  heaped: List<Circle> = [],
  painted: List<(Circle, Look)> = [],
}

pub fn Scene.new(seed: Int, side: Int, lamp: F64 = 220.0) -> Scene {
  Scene { rng: random.new(seed), side: F64(side), slide: Slide(side, side, lamp) }
}

pub fn Scene.between(edit self, low: F64, high: F64) -> F64 { slides.between(edit @rng, low, high) }
pub fn Scene.any_way(edit self) -> Point { direction(@rng.float()) }

// A point that's at least `inset` pixels inside the picture.
pub fn Scene.any_point(edit self, inset: F64 = 0.0) -> Point {
  Point { x: @between(inset, @side - inset), y: @between(inset, @side - inset) }
}

pub fn Scene.cells(self) -> List<Circle> { @lone + @heaped }

pub fn Scene.is_clear(self, place: Circle) -> Bool {
  @cells().all(other => other.gap_to(place.center) > place.radius + @gap)
}

// Returns a place that's wholly in the picture and clear of every cell, if it hits on one.
pub fn Scene.room_for(edit self, radius: F64) -> Circle? {
  place = Circle { center: @any_point(radius), radius }
  if @is_clear(place) { place } else { none }
}

// The shade that stands out from the bare slide by this many levels of gray.
pub fn Scene.shade_for(self, contrast: F64) -> F64 { contrast / @slide.lamp }

pub fn Scene.paint(edit self, circle: Circle, look: Look) {
  @slide.ring(circle, look.rim, look.shade, look.ink)
  @painted.push((circle, look))
}

pub fn Scene.add_lone(edit self, cell: Circle, look: Look) {
  @paint(cell, look)
  @lone.push(cell)
}

pub fn Scene.add_heaped(edit self, cell: Circle, look: Look) {
  @paint(cell, look)
  @heaped.push(cell)
}

// Cells of all sizes are strong. Small ones suit a chamber's squares, and may be faint.
pub type Crowd = all_sizes | small(min_radius: F64)

// Adds lone cells, filled and outlined, in places that `suits` allows.
pub fn Scene.scatter(edit self, crowd: Crowd, suits: fn(Circle) -> Bool) {
  tries = if crowd is :all_sizes { 30 } else { 16 }
  for _ in 0..tries {
    cell = @room_for(@any_radius(crowd)) else continue
    if suits(cell) { @add_lone(cell, @any_look(crowd)) }
  }
}

fn Scene.any_radius(edit self, crowd: Crowd) -> F64 {
  match crowd {
    :all_sizes => @between(5.5, if @rng.chance(0.3) { 29.0 } else { 12.0 })
    :small(min_radius) => @between(min_radius, 15.0)
  }
}

fn Scene.any_look(edit self, crowd: Crowd) -> Look {
  match crowd {
    :all_sizes => Look { rim: @any_rim(), shade: @between(0.3, 0.6) }
    :small(_) => {
      shade = @shade_for(@between(30.0, 100.0))
      Look { rim: @any_rim(), shade }
    }
  }
}

fn Scene.any_rim(edit self) -> F64 {
  if @rng.chance(0.3) { @between(2.0, 3.5) } else { filled }
}

// The same scene, with a grid added to what's been painted.
pub fn Scene.ruled(self, grid: Ruled, layer: Layer) -> Scene {
  var scene = copy self, outlines = Slide(@slide.width, @slide.height)
  if layer is :under {
    for (circle, look) in @painted { outlines.ring(circle, look.rim, 1.0) }
  }

  scene.slide.rule(grid, layer, outlines)
  scene
}

// Paints a straight line right across the picture.
pub fn Scene.line(edit self, through: Point, along: Point, width: F64, shade: F64, ink: Ink) {
  @slide.strip(through, along, 2.0 * @side, width, shade, ink)
}

// The picture, with some noise or none, and the tone of its cells.
pub fn Scene.photo(self) -> (Picture, Tone) {
  var rng = copy @rng
  tone = Tone.all[rng.below(2)]
  (in_tone(@slide.photo(F64(rng.below(3) * 2), rng.below(1000)), tone), tone)
}

pub fn Scene.findings(self, criteria: Criteria = Criteria {}) -> Findings {
  (photo, tone) = @photo()
  detect.find(photo, Criteria { ..criteria, tone })
}

pub fn Scene.count(self, criteria: Criteria = Criteria {}) -> Census {
  census.of(@findings(criteria).spots)
}

// The lone cells that were set aside, and the clumps that have no cell.
pub data Doubts { set_aside: Int = 0, strays: Int = 0 }

// Counts the scene, and checks that count to within a pixel.
pub fn Scene.check(self, criteria: Criteria = Criteria {}) -> Doubts {
  @check_count(@count(criteria), error: 1.0)
}

// Expects that each lone cell is either counted once or set aside, that each heaped one is in a
// clump, and that nothing else is counted. A counted cell has to be within `error` pixels of its
// true edge.
pub fn Scene.check_count(self, counted: Census, error: F64) -> Doubts {
  pieces = counted.clumps.flat_map(clump => clump.spots)
  for cell in counted.cells {
    expect @lone.any(drawn => drawn.differs_by(cell.circle()) < error)
  }

  for drawn in @lone { expect_once(counted, drawn) }
  for drawn in @heaped { expect pieces.any(piece => meets(piece, drawn)) }

  all = @cells()
  for drawn in all { expect counted.cells.count(cell => meets(cell, drawn)) <= 1 }

  Doubts {
    set_aside: @lone.size - counted.cells.size,
    strays: counted.clumps.count(clump => {
      not clump.spots.any(piece => all.any(drawn => meets(piece, drawn)))
    }),
  }
}

// Expects that a lone cell is counted once or set aside, and not both.
pub fn expect_once(counted: Census, drawn: Circle) {
  expect counted.cells.count(cell => is_on(cell, drawn)) + Int(is_set_aside(counted, drawn)) == 1
}

pub fn is_set_aside(counted: Census, drawn: Circle) -> Bool {
  counted.clumps.any(clump => clump.spots.any(piece => is_on(piece, drawn)))
}

pub fn is_on(found: Spot, drawn: Circle) -> Bool { drawn.gap_to(found.circle().center) < 0.0 }

fn meets(found: Spot, drawn: Circle) -> Bool {
  drawn.gap_to(found.circle().center) < found.circle().radius
}
