// Paints made-up slides for the tests, so that the right answers are known.
import random
import ./picture { Picture, Side }

// A light slide. `light` is the share of the lamp's light that gets through each pixel.
pub type Slide { width: Side, height: Side, light: List<F64> }

pub fn Slide.new(width: Side, height: Side) -> Slide {
  Slide { width, height, light: List.filled(width * height, 1.0) }
}

// Where two things overlap, an opaque one hides the other, and a translucent one darkens it.
pub type Ink = opaque | translucent

// Paints a straight line with round ends. `shade` is the share of the light that it stops.
pub fn Slide.stroke(
  edit self,
  from: (F64, F64),
  to: (F64, F64),
  radius: F64,
  shade: F64 = 0.4,
  ink: Ink = :opaque,
) {
  (run, rise) = (to.0 - from.0, to.1 - from.1)
  left = (min(from.0, to.0) - radius - 1.0).to_int_clamped(0, @width)
  right = (max(from.0, to.0) + radius + 2.0).to_int_clamped(0, @width)
  top = (min(from.1, to.1) - radius - 1.0).to_int_clamped(0, @height)
  bottom = (max(from.1, to.1) + radius + 2.0).to_int_clamped(0, @height)
  for y in top..bottom {
    for x in left..right {
      (across, down) = (F64(x) + 0.5 - from.0, F64(y) + 0.5 - from.1)
      along = ((across * run + down * rise) / max(run * run + rise * rise, 1e-9)).clamp(0.0, 1.0)
      distance = (across - along * run).hypot(down - along * rise)
      passed = 1.0 - shade * (radius + 0.5 - distance).clamp(0.0, 1.0)
      edit light = @light[y * @width + x]
      light = if ink is :opaque { min(light, passed) } else { light * passed }
    }
  }
}

pub fn Slide.disc(edit self, x: F64, y: F64, radius: F64, shade: F64 = 0.4, ink: Ink = :opaque) {
  @stroke((x, y), (x, y), radius, shade, ink)
}

// `noise` is the camera's, as a standard deviation in levels of gray.
pub fn Slide.photo(self, noise: F64 = 0.0, seed: Int = 1) -> Picture {
  var rng = random.new(seed), pixels = List<u8>()
  for light in @light {
    pixels.push(u8((220.0 * light + noise * rng.normal()).round().to_int_clamped(0, 255)))
  }

  Picture { width: @width, height: @height, pixels }
}
