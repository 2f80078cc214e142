import random
import ./geometry { direction }
import ./slides { Ruled, Slide }

test "erasing a pale grid leaves the slide as it would be without one" {
  var slide = Slide(150, 140, 160.0), outlines = Slide(150, 140)
  for (x, y, radius) in [(50.0, 45.0, 12.0), (100.0, 50.0, 7.0), (58.0, 100.0, 9.0)] {
    slide.disc(x, y, radius)
    outlines.disc(x, y, radius, 1.0)
  }

  bare = slide.photo()
  grid = Ruled {
    crossing: Point { x: 50.3, y: 46.0 },
    along: direction(each(0.0, 0.01, 0.125)),
    spacing: 70.0,
    width: each(1.0, 3.0, 5.9),
    gray: each(190.0, 255.0),
  }

  slide.rule(grid, :under, outlines)
  clean = erase(slide.photo(), :dark, 10.0).picture else panic("there's a grid")

  // A pixel on a cell's edge has a mix of the cell and the line, which can't be parted.
  for at, gray in bare.pixels {
    if gray == 160 or gray == 96 { expect (Int(clean.pixels[at]) - gray).abs() < 10 }
  }
}

test "a slide with no pale line, and no dark one by its edge, is left alone" {
  var slide = Slide(150, 150)
  gap = each(2.0, 5.0)
  for offset in [0.0, 3.0 + gap] {
    slide.stroke((40.0 + offset, 0.0), (40.0 + offset, 150.0), 1.5)
  }

  for offset in [0.0, 50.0 + gap] { slide.disc(100.0, 45.0 + offset, 25.0) }
  slide.ring(Circle { center: Point { x: 18.0, y: 75.0 }, radius: 16.0 }, 3.0)
  expect erase(slide.photo(each(0.0, 6.0)), :dark, 10.0) == Erased { picture: none, smudges: [] }
}

test "a white margin isn't taken for what's left of a pale grid" {
  var slide = Slide(150, 150, 160.0)
  crossing = Point { x: 50.3, y: 46.0 }
  slide.rule(
    Ruled { crossing, along: direction(0.0), spacing: 60.0, width: 2.0, gray: 255.0 },
    :over,
    Slide(150, 150),
  )
  margin = each(10, 15)
  slide.retouch((point, gray) => if point.y < F64(margin) { 255.0 } else { gray })
  clean = erase(slide.photo(), :dark, 10.0).picture else panic("there's a grid")
  expect clean.pixels[..150 * margin].all(gray => gray == 255)
}

test "erasing ends on stripes, blocks and noise of any size" (seed: u32) {
  var rng = random.new(seed)
  (width, height, block) = (1 + rng.below(90), 1 + rng.below(90), 1 + rng.below(9))
  (grays, across, down) = (rng.bytes(9999), rng.below(4), rng.below(4))
  pixels = List.filled_by(width * height, at => {
    grays[(across * (at % width) + down * (at / width)) / block] / 2 + u8(rng.below(1 + seed % 40))
  })

  erased =
    erase(Picture { width, height, pixels }, Tone.all[rng.below(2)], [0.5, 10.0][rng.below(2)])
  expect (erased.picture is none) == erased.smudges.is_empty()
}
