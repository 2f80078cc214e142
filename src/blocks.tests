import random

test "a block is as high as its lowest square of four pixels, in a picture of any shape" {
  (width, height) = each((1, 1), (2, 9), (70, 4), (131, 13))
  var rng = random.new(width)
  source = Picture { width, height, pixels: rng.bytes(width * height) }
  ground = Blocks.of(source, :bright)
  for at, found in ground.heights {
    area = ground.area(at)
    squares = List.filled_by(9, square => [0, 1, 2, 3].sum(k => {
      (x, y) = (area.left + square % 3 + k % 2, area.top + square / 3 + k / 2)
      Int(source.row(min(y, height - 1))[min(x, width - 1)])
    }))

    expect squares.min().map(sum => sum / 4) == Int(found)
  }
}

test "a height spreads about equally far in all directions" {
  var ground = Blocks { columns: 31, rows: 31, heights: List.filled(31 * 31, u8(0)) }
  (middle, reach) = (31 * 31 / 2, each(2, 5, 12))
  ground.heights[middle] = 9
  for at, height in ground.highest_within(reach).heights {
    distance = ground.center(at).distance_to(ground.center(middle)) / F64(side * reach)
    if distance <= 1.0 { expect height == 9 } else if distance > 1.15 { expect height == 0 }
  }
}
