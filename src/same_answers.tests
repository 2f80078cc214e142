// The modules in plain/ are the program as it was before it was tuned. The fast code has to give
// exactly their answers, to the last bit. To change an answer, change the plain module first.
import random
import ./detect { Criteria }
import ./geometry { Circle, Point, direction }
import ./picture { Picture }
import ./plain/detect as plain_detect
import ./slides { Ink, Slide }

fn between(edit rng: random.Rng, low: F64, high: F64) -> F64 { low + (high - low) * rng.float() }

// Scatters cells, outlines and lines of any size and shade, which may overlap and cross the edges.
fn jumble(edit rng: random.Rng, width: Int, height: Int, things: Int) -> Slide {
  var slide = Slide(width, height)
  for _ in 0..things {
    center = Point { x: F64(width) * rng.float(), y: F64(height) * rng.float() }
    (shade, ink) = (between(edit rng, 0.08, 0.6), Ink.all[rng.below(2)])
    radius = between(edit rng, 3.0, if rng.chance(0.1) { 45.0 } else { 14.0 })
    match rng.below(5) {
      0 | 1 => slide.disc(center.x, center.y, radius, shade, ink)
      2 | 3 => {
        drawn = min(between(edit rng, 0.3, 4.0), 1.0)
        slide.ring(Circle { center, radius }, between(edit rng, 1.0, 5.0), shade, ink, drawn: drawn)
      }
      else => {
        turns = if rng.chance(0.5) { F64(rng.below(4)) / 4.0 } else { rng.float() }
        end = center.moved(direction(turns), between(edit rng, 20.0, 200.0))
        half_width = between(edit rng, 0.4, if rng.chance(0.2) { 6.0 } else { 1.5 })
        stain = if rng.chance(0.15) { -0.15 } else { shade }
        slide.stroke((center.x, center.y), (end.x, end.y), half_width, stain, :translucent)
      }
    }
  }

  slide
}

fn expect_same(source: Picture, criteria: Criteria) {
  expect detect.find(source, criteria) == plain_detect.find(source, criteria)
}

test "jumbled slides get the plain answers, with any options" (seed: u32) {
  var rng = random.new(seed)
  (width, height) = (1 + rng.below(160), 1 + rng.below(160))
  photo = jumble(edit rng, width, height, width * height / 900).photo(F64(rng.below(3) * 3), seed)
  expect_same(photo, Criteria {})
  expect_same(photo, Criteria {
    tone: if rng.chance(0.2) { :bright } else { :dark },
    min_diameter: between(edit rng, 4.0, 16.0),
    max_diameter: [16.0, 35.5, 200.0, 2e9][rng.below(4)],
    min_contrast: between(edit rng, 4.0, 50.0),
    tolerance: between(edit rng, 0.0, 0.12),
  })
}

// The fast code works on a piece of the picture at a time, and these need several pieces.
test "wide, tall and large slides get the plain answers" {
  set_time_limit(120s)
  (width, height) = each((1700, 70), (60, 2300), (620, 560))
  var rng = random.new(width)
  photo = jumble(edit rng, width, height, width * height / 1500).photo(each(0.0, 4.0))
  expect_same(photo, Criteria {})
}

test "pure noise and blocks get the plain answers, in a picture of any shape" {
  (width, height) = each((1, 1), (2, 3), (1, 90), (90, 1), (17, 33), (70, 64))
  var rng = random.new(width)
  (noise, block) = (rng.bytes(width * height), each(1, 7))
  pixels =
    List.filled_by(width * height, at => noise[at / width / block * width + at % width / block])
  expect_same(Picture { width, height, pixels }, Criteria { min_contrast: each(1.0, 20.0) })
}
