import random
import ./slides { Slide }

// Cells, a pair, a line and a strip.
fn busy_slide() -> Slide {
  var slide = Slide(222, 201, 200.0)
  for (x, y, radius) in [(70.0, 65.0, 29.0), (150.0, 50.0, 7.0), (158.0, 55.0, 9.0)] {
    slide.disc(x, y, radius)
  }

  slide.stroke((40.0, 120.0), (180.0, 110.0), 2.5)
  slide.stroke((50.0, 150.0), (170.0, 155.0), 8.0)
  slide
}

test "an even slide is left alone" {
  expect even_out(busy_slide().photo(each(0.0, 6.0)), :dark, 60.0, 10.0) is none
}

test "evening out leaves each pixel as far from the slide as it would be on an even one" {
  var slide = busy_slide()
  (bare, slope, margin) = (slide.photo(), each(0.0, 0.25), each(9.0, 22.0))
  slide.retouch((point, gray) => {
    if min(point.x, point.y) < margin { 255.0 } else { gray - slope * point.x }
  })

  evened = even_out(slide.photo(), :dark, 60.0, 10.0) else panic("there's a margin")
  for at, gray in bare.pixels { expect (Int(evened.pixels[at]) - 55 - gray).abs() < 10 }
}

test "evening out ends on blocks and noise of any size, and darkens nothing" (seed: u32) {
  var rng = random.new(seed)
  (width, height, block) = (1 + rng.below(90), 1 + rng.below(90), 1 + rng.below(40))
  grays = rng.bytes(9999)
  pixels = List.filled_by(width * height, at => {
    grays[at / width / block * 90 + at % width / block] / 2 + u8(rng.below(1 + seed % 40))
  })

  (max_diameter, min_height) = ([4.0, 20.0, 2e9][rng.below(3)], [0.5, 10.0, 127.5][rng.below(3)])
  source = Picture { width, height, pixels }
  evened = even_out(source, :dark, max_diameter, min_height) else return
  for at, gray in pixels { expect evened.pixels[at] >= gray }
}
