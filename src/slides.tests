// Paints made-up slides for the tests, so that the right answers are known.
import math { tau }
import random
import ./geometry { Area, Circle, Point }
import ./picture { Picture, Side, Tone }
import ./plane { Plane }

pub fn between(edit rng: random.Rng, low: F64, high: F64) -> F64 {
  low + (high - low) * rng.float()
}

// A light slide. `light` is the share of the lamp's light that gets through each pixel.
pub type Slide {
  pub readonly width: Side,
  pub readonly height: Side,
  pub readonly lamp: F64,
  light: List<F64>,
}

// `lamp` is the gray of the bare slide.
pub fn Slide.new(width: Side, height: Side, lamp: F64 = 220.0) -> Slide {
  Slide { width, height, lamp, light: List.filled(width * height, 1.0) }
}

// Where two things overlap, an opaque one hides the other, and a translucent one darkens it.
pub type Ink = opaque | translucent

// Paints a straight line with round ends. `shade` is the share of the light that it stops.
pub fn Slide.stroke(
  edit self,
  from: (F64, F64),
  to: (F64, F64),
  radius: F64,
  shade: F64 = 0.4,
  ink: Ink = :opaque,
) {
  (run, rise) = (to.0 - from.0, to.1 - from.1)
  left = (min(from.0, to.0) - radius - 1.0).to_int_clamped(0, @width)
  right = (max(from.0, to.0) + radius + 2.0).to_int_clamped(0, @width)
  top = (min(from.1, to.1) - radius - 1.0).to_int_clamped(0, @height)
  bottom = (max(from.1, to.1) + radius + 2.0).to_int_clamped(0, @height)
  for y in top..bottom {
    for x in left..right {
      (across, down) = (F64(x) + 0.5 - from.0, F64(y) + 0.5 - from.1)
      along = ((across * run + down * rise) / max(run * run + rise * rise, 1e-9)).clamp(0.0, 1.0)
      distance = (across - along * run).hypot(down - along * rise)
      @darken(y * @width + x, shade * (radius + 0.5 - distance).clamp(0.0, 1.0), ink)
    }
  }
}

fn Slide.darken(edit self, at: Int, shade: F64, ink: Ink) {
  edit light = @light[at]
  light = if ink is :opaque { min(light, 1.0 - shade) } else { light * (1.0 - shade) }
}

pub fn Slide.disc(edit self, x: F64, y: F64, radius: F64, shade: F64 = 0.4, ink: Ink = :opaque) {
  @stroke((x, y), (x, y), radius, shade, ink)
}

// Paints a straight strip that reaches `reach` pixels each way from its middle.
pub fn Slide.strip(
  edit self,
  middle: Point,
  way: Point,
  reach: F64,
  width: F64,
  shade: F64,
  ink: Ink = :opaque,
) {
  (from, to) = (middle.moved(way, -reach), middle.moved(way, reach))
  @stroke((from.x, from.y), (to.x, to.y), width / 2.0, shade, ink)
}

// A ring of this thickness has no hole, so it's a filled cell.
pub const filled = F64.infinity()

// Paints an outline whose outer edge is `circle`. `inside` is the share of the rim's shade that
// fills it, and `drawn` is the share of the way around that it goes.
pub fn Slide.ring(
  edit self,
  circle: Circle,
  thickness: F64,
  shade: F64 = 0.4,
  ink: Ink = :opaque,
  inside: F64 = 0.0,
  drawn: F64 = 1.0,
) {
  rows = Area.around(circle.center, circle.radius).within(@width, @height)
  for at in rows.top * @width..rows.bottom * @width {
    pixel = Point { x: F64(at % @width) + 0.5, y: F64(at / @width) + 0.5 }
    depth = 0.5 - circle.gap_to(pixel)
    if depth <= 0.0 { continue }

    turns = 0.5 + (pixel.y - circle.center.y).atan2(pixel.x - circle.center.x) / tau
    cover = min(depth, 1.0) - (1.0 - inside) * (depth - thickness).clamp(0.0, 1.0)
    if turns <= drawn { @darken(at, shade * cover, ink) }
  }
}

// Gives each pixel a new gray, from its center and the gray that it has.
pub fn Slide.retouch(edit self, new_gray: fn(Point, F64) -> F64) {
  for at in 0..@light.size {
    pixel = Point { x: F64(at % @width) + 0.5, y: F64(at / @width) + 0.5 }
    @light[at] = new_gray(pixel, @lamp * @light[at]) / @lamp
  }
}

// Straight lines that cross at `crossing`, and at every `spacing` pixels from there. One set runs
// `along`, and the other at a right angle to that.
pub data Ruled { crossing: Point, along: Point, spacing: F64, width: F64, gray: F64 }

// Whether a grid is hidden by the cells, shows through them, or is drawn over them.
pub type Layer = under | through | over

// Adds a grid to what's been painted. `outlines` has the same things in solid black.
pub fn Slide.rule(edit self, grid: Ruled, layer: Layer, outlines: Slide) {
  for at in 0..@light.size {
    pixel = Point { x: F64(at % @width) + 0.5, y: F64(at / @width) + 0.5 }
    var distance = F64.infinity()
    for way in [grid.along, grid.along.quarter_turned()] {
      past = pixel.moved(grid.crossing, -1.0).dot(way).floor_mod(grid.spacing)
      distance = min(distance, min(past, grid.spacing - past))
    }

    (share, line) = ((grid.width / 2.0 + 0.5 - distance).clamp(0.0, 1.0), grid.gray / @lamp)
    @light[at] += share * match layer {
      :under => (line - 1.0) * outlines.light[at]
      :through => (line - 1.0) * @light[at]
      :over => line - @light[at]
    }
  }
}

// `noise` is the camera's, as a standard deviation in levels of gray.
pub fn Slide.photo(self, noise: F64 = 0.0, seed: Int = 1) -> Picture {
  var rng = random.new(seed), pixels = List<u8>()
  for light in @light {
    pixels.push(u8((@lamp * light + noise * rng.normal()).round().to_int_clamped(0, 255)))
  }

  Picture { width: @width, height: @height, pixels }
}

// The picture with cells of this tone. For bright cells, that's its negative.
pub fn in_tone(take source: Picture, tone: Tone) -> Picture {
  if tone is :dark { return source }
  Picture { ..source, pixels: source.pixels.map(gray => 255 - gray) }
}

// The picture after the first blur, with all of it held.
pub fn smoothed(source: Picture) -> Plane {
  whole = Area { left: 0, top: 0, right: source.width, bottom: source.height }
  var smooth = Plane.smooth(source, :dark)
  smooth.hold(whole)
  smooth
}
