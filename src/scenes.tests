// A painted slide that knows what's on it, so that a count can be checked against that.
import random
import ./census { Census }
import ./criteria { Criteria }
import ./detect { Findings }
import ./geometry { Circle, Point, direction }
import ./picture { Picture, Tone }
import ./slides { Ink, Slide, filled, in_tone }
import ./spot { Spot }

// `heaped` has the cells that overlap others, and `lone` has the rest.
pub data Scene {
  rng: random.Rng,
  side: F64,
  slide: Slide,
  lone: List<Circle> = [],
  heaped: List<Circle> = [],
}

pub fn Scene.new(seed: Int, side: Int, lamp: F64 = 220.0) -> Scene {
  Scene { rng: random.new(seed), side: F64(side), slide: Slide(side, side, lamp) }
}

pub fn Scene.between(edit self, low: F64, high: F64) -> F64 { slides.between(edit @rng, low, high) }
pub fn Scene.any_way(edit self) -> Point { direction(@rng.float()) }

// A point that's at least `inset` pixels inside the picture.
pub fn Scene.any_point(edit self, inset: F64 = 0.0) -> Point {
  Point { x: @between(inset, @side - inset), y: @between(inset, @side - inset) }
}

// Returns a place that's wholly in the picture and clear of every cell, if it hits on one.
pub fn Scene.room_for(edit self, radius: F64) -> Circle? {
  center = @any_point(radius)
  is_clear = (@lone + @heaped).all(other => other.gap_to(center) > radius + 6.0)
  if is_clear { Circle { center, radius } } else { none }
}

// Adds lone cells of all sizes, filled and outlined, in places that `suits` allows.
pub fn Scene.scatter(edit self, suits: fn(Circle) -> Bool) {
  for _ in 0..30 {
    cell = @room_for(@between(5.5, if @rng.chance(0.3) { 29.0 } else { 12.0 })) else continue
    if not suits(cell) { continue }

    @slide.ring(
      cell,
      if @rng.chance(0.3) { @between(2.0, 3.5) } else { filled },
      @between(0.3, 0.6),
    )
    @lone.push(cell)
  }
}

// Paints a straight line right across the picture.
pub fn Scene.line(edit self, through: Point, along: Point, width: F64, shade: F64, ink: Ink) {
  @slide.strip(through, along, 2.0 * @side, width, shade, ink)
}

// The picture, with some noise or none, and the tone of its cells.
pub fn Scene.photo(self) -> (Picture, Tone) {
  var rng = copy @rng
  tone = Tone.all[rng.below(2)]
  (in_tone(@slide.photo(F64(rng.below(3) * 2), rng.below(1000)), tone), tone)
}

pub fn Scene.findings(self, criteria: Criteria = Criteria {}) -> Findings {
  (photo, tone) = @photo()
  detect.find(photo, Criteria { ..criteria, tone })
}

pub fn Scene.count(self, criteria: Criteria = Criteria {}) -> Census {
  census.of(@findings(criteria).spots)
}

fn meets(found: Spot, drawn: Circle) -> Bool {
  drawn.gap_to(found.circle().center) < found.circle().radius
}

// The lone cells that were set aside, and the clumps that have no cell.
pub data Doubts { set_aside: Int = 0, strays: Int = 0 }

// Expects that only lone cells are counted, each once and within a pixel of its true edge, and that
// every other cell is in a clump.
pub fn Scene.check(self, criteria: Criteria = Criteria {}) -> Doubts {
  counted = @count(criteria)
  for cell in counted.cells {
    expect @lone.any(drawn => drawn.differs_by(cell.circle()) < 1.0)
  }

  all = @lone + @heaped
  for drawn in all {
    times_counted = counted.cells.count(cell => meets(cell, drawn))
    is_listed = counted.clumps.any(clump => clump.spots.any(piece => meets(piece, drawn)))
    expect times_counted == 1 or (times_counted == 0 and is_listed)
  }

  Doubts {
    set_aside: @lone.size - counted.cells.size,
    strays: counted.clumps.count(clump => {
      not clump.spots.any(piece => all.any(drawn => meets(piece, drawn)))
    }),
  }
}
