// These check that the search ends on the worst pictures. Its answers are tested in painted/.
import random
import ./painted/counts { circle_at }
import ./slides { Slide }

test "a tangle that fills the picture is only covered once" {
  var rng = random.new(1)
  blocks = rng.bytes(400)
  pixels = List.filled_by(200 * 200, i => blocks[i / 2000 * 20 + i % 200 / 10])
  expect find(Picture { width: 200, height: 200, pixels }, Criteria {}).spots.size < 200 * 200 / 20
}

test "the search for rims ends on pure noise, with the widest options" {
  var rng = random.new(each(0..3))
  noise = Picture { width: 200, height: 200, pixels: rng.bytes(200 * 200) }
  widest = Criteria { min_diameter: 4.0, max_diameter: 2e9, min_contrast: 1.0, tolerance: 1.0 }
  expect find(noise, widest).spots.size < 200 * 200 / 20
}

test "the search ends with a huge smallest diameter, and a line along the picture's edge" {
  var slide = Slide(60, 60)
  slide.ring(circle_at(30.0, 30.0, 12.0), 2.0)
  slide.stroke((0.0, 1.5), (60.0, 1.5), 2.0)
  expect find(slide.photo(), Criteria { min_diameter: 2e9, max_diameter: 2e9 }).spots.is_empty()
}
