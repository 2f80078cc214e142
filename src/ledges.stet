// Follows the background's sharp edges pixel by pixel, since its blocks are too coarse for them. A
// block on an edge has the low side's height, so the high side is let creep out over it.
import ./blocks { Blocks }
import ./picture { Heights, Picture, Tone }

// How far a block's height may creep, in pixels.
const reach = 12

// It jumps over what's no wider than a line.
const widest_jump = 5

// `heights` has the background at each pixel, as blended from its blocks. Heights that differ by
// less than `step` are alike.
pub fn sharpen(
  edit heights: Picture,
  source: Picture,
  tone: Tone,
  background: Blocks,
  is_bare: [Bool],
  step: Int,
) {
  var by_edge = List<Int>()
  for at, bend in background.bends(step).highest_within(2).heights {
    if bend != 0 { by_edge.push(at) }
  }

  for at in by_edge {
    area = background.area(at).within(source.width, source.height)
    for y in area.top..area.bottom {
      heights.pixels[y * source.width..][area.left..area.right].fill(background.heights[at])
    }
  }

  ledge = Ledge { slide: Heights { source, tone }, step }
  var front = List<Reached>()
  for at in by_edge.filter(each => is_bare[each]) {
    (area, behind) =
      (background.area(at).within(source.width, source.height), background.heights[at])
    for y in area.top..area.bottom {
      for x in area.left..area.right {
        level = if ledge.slide.at(x, y) - behind < step { behind } else { u8(ledge.slide.at(x, y)) }
        ledge.creep(
          Reached { x: u32(x), y: u32(y), level, behind },
          edit heights.pixels,
          edit front,
        )
      }
    }
  }

  for _ in 1..reach {
    for from in replace(edit front, []) { ledge.creep(from, edit heights.pixels, edit front) }
  }
}

// The picture that the background creeps over, and the least difference in it that matters.
type Ledge { slide: Heights, step: Int }

// A pixel that has been reached. The picture was at `level` on the way, and the background at
// `behind`, which is lower if that was through a cell. Both go down together over an edge.
type Reached { x: u32, y: u32, level: u8, behind: u8, is_falling: Bool = false }

// Raises a pixel's neighbors, and adds those that it goes on from. It does so while the picture is
// level, and then while it falls. So it stops at the edge's foot, and at a cell that lies there.
fn Ledge.creep(self, from: Reached, edit heights: [u8], edit front: List<Reached>) {
  for (across, down) in [(-1, 0), (1, 0), (0, -1), (0, 1)] {
    (x, y) = (across + from.x, down + from.y)
    if not @slide.has(x, y) { continue }

    drop = max(Int(from.level) - @slide.at(x, y), 0)
    edit height = heights[y * @slide.source.width + x]
    if Int(from.behind) - drop <= height { continue }

    height = from.behind - u8(drop)
    next = Reached { ..from, x: u32(x), y: u32(y) }
    if drop >= (if from.is_falling { 2 } else { @step }) {
      front.push(Reached { ..next, level: from.level - u8(drop), behind: height, is_falling: true })
    } else if not from.is_falling and @goes_on(from, across, down) {
      front.push(next)
    }
  }
}

// Whether the picture is level at the next pixel, or else comes back to that beyond a line.
fn Ledge.goes_on(self, from: Reached, across: Int, down: Int) -> Bool {
  // Noise mostly lifts a pixel above its block's height.
  level = from.level + @step / 3
  if @slide.at(from.x + across, from.y + down) < level + @step { return true }

  var in_a_row = 0
  for far in 2..=widest_jump + 2 {
    (x, y) = (from.x + far * across, from.y + far * down)
    in_a_row = if @slide.has(x, y) and (@slide.at(x, y) - level).abs() < @step {
      in_a_row + 1
    } else {
      0
    }

    if in_a_row == 2 { return true }
  }

  false
}
