// Draws filled cells, with and without nuclei, and checks that each is counted at its true size.
import random
import ../census
import ./counts { circle_at, count, expect_cell, expect_clump, faint_and_strong, totals }
import ../criteria { Criteria }
import ../detect { find }
import ../geometry { Point, direction }
import ../picture { Picture }
import ../slides { Slide, between, filled, in_tone }

test "a cell of any size is counted once, at its true place and size" {
  radius = 4.4 * 1.1.powi(each(0..21))
  var slide = Slide(110, 100)
  slide.disc(53.3, 48.6, radius)
  expect_cell(slide, 53.3, 48.6, radius)
}

test "a cell that was drawn with hard, stepped edges is still round" {
  var slide = Slide(50, 50)
  slide.disc(each(25.0, 25.5, 25.3), each(25.0, 25.5), each(4.5, 5.0, 5.5, 6.0, 7.0, 8.0, 10.0))
  photo = slide.photo()
  stepped = Picture {
    ..photo,
    pixels: photo.pixels.map(gray => if gray <= 176 { 90 } else { 220 }),
  }

  counted = census.of(find(stepped, Criteria {}).spots)
  expect (counted.cells.size, counted.clumps.size) == (1, 0)
}

test "bright cells are found when they're asked for" {
  var slide = Slide(60, 60)
  slide.disc(30.0, 30.0, 9.0)
  photo = slide.photo()
  negative = in_tone(photo, :bright)
  expect find(negative, Criteria { tone: :bright }) == find(photo, Criteria {})
}

test "a cell at the edge is counted if its center is in the picture" {
  (x, y) = each((1.0, 30.0), (5.0, 30.0), (30.0, 51.0), (57.0, 3.0))
  var slide = Slide(60, 60)
  slide.disc(x, y, 10.0)
  expect_cell(slide, x, y, 10.0, error: 0.6)
}

test "a cell whose center is beyond the edge is left out" {
  var slide = Slide(60, 60)
  slide.disc(each(-2.0, -5.0, -8.0), 30.0, 10.0)
  expect totals(slide) == (0, 0)
}

test "specks and faint spots are left out, and a giant is set aside" {
  var slide = Slide(160, 120)
  slide.disc(15.0, 20.0, 3.0)
  slide.disc(15.0, 60.0, 8.0, shade: 0.05)
  slide.disc(100.0, 60.0, 40.0)
  counted = count(slide)
  expect counted.cells.is_empty()
  expect counted.clumps.map(clump => clump.spots.map(member => member.shape)) == [[:oversized]]
}

test "cells that are close but apart are counted separately" {
  radius = each(5.0, 9.0, 14.0)
  var slide = Slide(120, 120)
  slide.disc(60.0, 60.0, radius)
  for i in 0..6 {
    center = Point { x: 60.0, y: 60.0 }.moved(direction(F64(i) / 6.0), 2.0 * radius + 3.5)
    slide.disc(center.x, center.y, radius)
  }

  expect totals(slide) == (7, 0)
}

test "a cell with a nucleus or a pale center is one cell" {
  var slide = Slide(80, 80)
  slide.disc(40.0, 40.0, 14.0, shade: 0.35)
  slide.disc(40.5, 40.0, each(3.0, 5.0, 7.0), shade: each(0.5, -0.2, -0.5), ink: :translucent)
  expect_cell(slide, 40.0, 40.0, 14.0, error: 0.6)
}

test "a pale cell isn't lost or shrunk to its dark nucleus" {
  (radius, nucleus) = each((8.75, 2.5), (20.0, 12.0))
  var slide = Slide(80, 80)
  slide.disc(40.0, 40.0, radius, shade: 0.16)
  slide.disc(40.0, 40.0, nucleus, shade: 0.8, ink: :translucent)
  expect_cell(slide, 40.0, 40.0, radius)
}

// Where the nucleus is most of the cell, it draws the measured edge in by up to a pixel or so. And
// if a peak's level is just that of the cell's body, its outline is ragged and it's set aside.
test "a cell is as large as its outer edge, however dark and large its nucleus is" {
  var set_aside = 0
  for seed in 0..150 {
    var rng = random.new(seed), slide = Slide(100, 100)
    (faint, strong) = faint_and_strong(edit rng)
    cell = circle_at(between(edit rng, 49.0, 51.0), 50.0, between(edit rng, 6.5, 29.0))
    nucleus = between(edit rng, 1.0, cell.radius - 5.0)
    slide.ring(cell, if rng.chance(0.7) { filled } else { 2.5 }, faint)
    slide.disc(cell.center.x, 50.0, nucleus, strong, :translucent)
    counted = count(slide)
    if counted.cells.is_empty() {
      expect_clump(counted, [cell])
      set_aside += 1
    } else {
      expect_cell(slide, cell.center.x, 50.0, cell.radius, error: 1.2)
    }
  }

  expect set_aside <= 1
}

test "a faint cell is counted or set aside, wherever dark specks lie on it or by it" {
  var rng = random.new(each(0..150)), slide = Slide(90, 90)
  (faint, strong) = faint_and_strong(edit rng)
  cell = circle_at(45.0, 45.0, between(edit rng, 7.0, 20.0))
  slide.disc(45.0, 45.0, cell.radius, faint)
  for _ in 0..=rng.below(3) {
    speck = cell.center.moved(direction(rng.float()), between(edit rng, 0.0, cell.radius + 5.0))
    slide.disc(speck.x, speck.y, between(edit rng, 1.0, 3.0), strong, :translucent)
  }

  counted = count(slide)
  listed = counted.cells + counted.clumps.flat_map(clump => clump.spots)
  expect listed.any(each => cell.gap_to(each.circle().center) < 0.0)
}
