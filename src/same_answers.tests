// The modules in plain/ are a slow, simple model of the program. The fast code has to give exactly
// their answers, to the last bit. To change an answer, change the plain module first.
import random
import ./criteria { Criteria }
import ./detect
import ./geometry { Area, Circle, Point, direction }
import ./painted/backgrounds
import ./painted/chambers
import ./painted/dark_lines
import ./painted/meshes
import ./painted/pairs
import ./painted/scratches
import ./picture { Picture, Tone }
import ./plain/detect as plain_detect
import ./slides { Ink, Layer, Slide, between, in_tone }

// Scatters cells, outlines and lines of any size and shade, which may overlap and cross the edges.
fn jumble(edit rng: random.Rng, width: Int, height: Int, things: Int) -> Slide {
  var slide = Slide(width, height)
  scatter(edit rng, edit slide, Area { left: 0, top: 0, right: width, bottom: height }, things)
  slide
}

// The same, with their centers in one area.
fn scatter(edit rng: random.Rng, edit slide: Slide, area: Area, things: Int) {
  for _ in 0..things {
    center = Point {
      x: between(edit rng, F64(area.left), F64(area.right)),
      y: between(edit rng, F64(area.top), F64(area.bottom)),
    }

    (shade, ink) = (between(edit rng, 0.08, 0.6), Ink.all[rng.below(2)])
    radius = between(edit rng, 3.0, if rng.chance(0.1) { 45.0 } else { 14.0 })
    match rng.below(5) {
      0 | 1 => slide.disc(center.x, center.y, radius, shade, ink)
      2 | 3 => {
        drawn = min(between(edit rng, 0.3, 4.0), 1.0)
        slide.ring(Circle { center, radius }, between(edit rng, 1.0, 5.0), shade, ink, drawn: drawn)
      }
      else => {
        turns = if rng.chance(0.5) { F64(rng.below(4)) / 4.0 } else { rng.float() }
        end = center.moved(direction(turns), between(edit rng, 20.0, 200.0))
        half_width = between(edit rng, 0.4, if rng.chance(0.2) { 6.0 } else { 1.5 })
        stain = if rng.chance(0.15) { -0.15 } else { shade }
        slide.stroke((center.x, center.y), (end.x, end.y), half_width, stain, :translucent)
      }
    }
  }
}

fn expect_same(source: Picture, criteria: Criteria) {
  expect detect.find(source, criteria) == plain_detect.find(source, criteria)
}

test "jumbled slides get the plain answers, with any options" (seed: u32) {
  var rng = random.new(seed)
  (width, height) = (1 + rng.below(160), 1 + rng.below(160))
  photo = jumble(edit rng, width, height, width * height / 900).photo(F64(rng.below(3) * 3), seed)
  expect_same(photo, Criteria {})
  expect_same(photo, Criteria {
    tone: if rng.chance(0.2) { :bright } else { :dark },
    min_diameter: between(edit rng, 4.0, 16.0),
    max_diameter: [16.0, 35.5, 200.0, 2e9][rng.below(4)],
    min_contrast: between(edit rng, 4.0, 50.0),
    tolerance: between(edit rng, 0.0, 0.12),
  })
}

test "faint cells with darker things on them get the plain answers" (seed: u32) {
  var rng = random.new(seed), slide = jumble(edit rng, 130, 110, 3)
  for _ in 0..4 {
    cell = Point { x: between(edit rng, 0.0, 130.0), y: between(edit rng, 0.0, 110.0) }
    radius = between(edit rng, 4.0, 22.0)
    dark = cell.moved(direction(rng.float()), between(edit rng, 0.0, 1.2).powi(3) * radius)
    slide.disc(cell.x, cell.y, radius, between(edit rng, 0.08, 0.3))
    slide.disc(dark.x, dark.y, between(edit rng, 1.0, radius), 0.8, :translucent)
  }

  tone = Tone.all[rng.below(2)]
  criteria = any_options(edit rng, tone, between(edit rng, 20.0, 90.0))
  expect_same(in_tone(slide.photo(F64(rng.below(3) * 3), seed), tone), criteria)
}

test "chambers with lines to erase get the plain answers, with any options" (seed: u32) {
  var rng = random.new(seed), scene = chambers.empty_chamber(seed)
  var grid = chambers.any_pale_grid(edit scene)
  if rng.chance(0.5) { chambers.move_to_edge(edit scene, edit grid) }
  scene.scatter(:small(2.5), _ => true)
  (photo, tone) = scene.ruled(grid, Layer.all[rng.below(3)]).photo()
  expect_same(photo, any_options(edit rng, tone, between(edit rng, 20.0, 90.0)))
}

test "slides with a background to even out get the plain answers, with any options" (seed: u32) {
  set_time_limit(120s)
  var rng = random.new(seed)
  (photo, tone) = backgrounds.with_white(seed).photo()
  expect_same(photo, any_options(edit rng, tone, between(edit rng, 20.0, 90.0)))
}

test "cells on wide lines, and scratches that cross, get the plain answers" (seed: u32) {
  set_time_limit(120s)
  for scene in [dark_lines.with_wide_lines(seed), scratches.with_crossed_scratches(seed)] {
    (photo, tone) = scene.photo()
    expect_same(photo, Criteria { tone })
  }
}

test "outlines on a fine grid get the plain answers, with any options" (seed: u32) {
  set_time_limit(120s)
  var rng = random.new(seed)
  (photo, tone) = meshes.with_mesh(seed, max_radius: 16.0).photo()
  expect_same(photo, any_options(edit rng, tone, [20.0, 60.0, 2e9][rng.below(3)]))
}

test "small cells on the sides of large ones get the plain answers" (seed: u32) {
  (photo, tone) = pairs.with_spot(seed, 1.0, 3.0).photo()
  expect_same(photo, Criteria { tone })
}

// The fast code works on a piece of the picture at a time, and these need several pieces.
test "wide, tall and large slides get the plain answers" {
  set_time_limit(120s)
  (width, height) = each((1700, 70), (60, 2300), (620, 560))
  var rng = random.new(width)
  photo = jumble(edit rng, width, height, width * height / 1500).photo(each(0.0, 4.0))
  expect_same(photo, Criteria {})
}

fn any_options(edit rng: random.Rng, tone: Tone, max_diameter: F64) -> Criteria {
  Criteria {
    tone,
    min_diameter: between(edit rng, 4.0, 14.0),
    max_diameter,
    min_contrast: between(edit rng, 4.0, 40.0),
    tolerance: between(edit rng, 0.0, 0.12),
  }
}

// Crowds the first upright and level seams between regions, where the picture has them.
fn crowded_seams(edit rng: random.Rng, width: Int, height: Int, criteria: Criteria) -> Picture {
  seam = detect.region_side(criteria, width, height)
  expect seam < max(width, height)

  var slide = Slide(width, height)
  if seam < width {
    scatter(
      edit rng,
      edit slide,
      Area { left: seam - 40, top: 0, right: seam + 40, bottom: height },
      height / 12,
    )
  }

  if seam < height {
    scatter(
      edit rng,
      edit slide,
      Area { left: 0, top: seam - 40, right: width, bottom: seam + 40 },
      width / 12,
    )
  }

  in_tone(slide.photo(F64(rng.below(3) * 2), rng.below(1000)), criteria.tone)
}

// The largest diameter decides where the seams are, and how far past them a region is held.
test "things on a seam between regions get the plain answers, with any options" (seed: u32) {
  set_time_limit(120s)
  var rng = random.new(seed)
  (tone, max_diameter) = (Tone.all[rng.below(2)], between(edit rng, 14.0, 130.0))
  criteria = any_options(edit rng, tone, max_diameter)
  (long, short) = (detect.region_side(criteria, 9999, 9999) + 1 + rng.below(90), 50 + rng.below(60))
  (width, height) = if rng.chance(0.5) { (long, short) } else { (short, long) }
  expect_same(crowded_seams(edit rng, width, height, criteria), criteria)
}

test "things where four regions meet, and between the widest regions, get the plain answers" {
  set_time_limit(120s)
  (width, height, max_diameter) =
    each((540, 530, 16.0), (550, 540, 75.0), (1560, 90, 200.0), (80, 1500, 110.0))
  tone = each(Tone.all)
  var rng = random.new(width + Int(tone))
  criteria = any_options(edit rng, tone, max_diameter)
  expect_same(crowded_seams(edit rng, width, height, criteria), criteria)
}

// With no limit on a cell's size, these are one region, but several pieces in the search for peaks.
test "wide and tall slides get the plain answers with bright cells, large or small" {
  set_time_limit(120s)
  (width, height) = each((1700, 70), (60, 2300))
  var rng = random.new(height)
  criteria = any_options(edit rng, :bright, each(20.0, 2e9))
  expect_same(in_tone(jumble(edit rng, width, height, 80).photo(3.0), :bright), criteria)
}

test "pure noise and blocks get the plain answers, in a picture of any shape" {
  (width, height) = each((1, 1), (2, 3), (1, 90), (90, 1), (17, 33), (70, 64))
  var rng = random.new(width)
  (noise, block) = (rng.bytes(width * height), each(1, 7))
  pixels =
    List.filled_by(width * height, at => noise[at / width / block * width + at % width / block])
  expect_same(Picture { width, height, pixels }, Criteria { min_contrast: each(1.0, 20.0) })
}

// A search that's only bounded by an option runs out of time here. Beyond the picture's edge, a
// line that lies along it goes on for ever.
test "the search ends with the plain answers, at the limits of every option" {
  var rng = random.new(each(0..30))
  (width, height) = (1 + rng.below(70), 1 + rng.below(70))
  var slide = jumble(edit rng, width, height, 5)
  inset = between(edit rng, 0.0, 3.0)
  slide.stroke((0.0, inset), (F64(width), inset), 2.0)
  (min_diameter, max_diameter) = each((4.0, 4.0), (4.0, 2e9), (2e9, 2e9))
  expect_same(slide.photo(F64(rng.below(2) * 4)), Criteria {
    tone: Tone.all[rng.below(2)],
    min_diameter,
    max_diameter,
    min_contrast: [1.0, 20.0, 255.0][rng.below(3)],
    tolerance: [0.0, 0.04, 1.0][rng.below(3)],
  })
}
