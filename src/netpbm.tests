import random

test "a gray picture is read as it is" {
  expect decode(concat(["P5\n# a slide\n3 2\n255\n", [10, 32, 35, 0, 128, 255]]))
    == Picture { width: 3, height: 2, pixels: [10, 32, 35, 0, 128, 255] }
}

test "colors and other depths become gray" {
  expect decode(concat(["P6 2 1 255 ", [255, 0, 0, 10, 20, 60]])).pixels == [85, 30]
  expect decode(concat(["P5 2 1 4095 ", [0x0f, 0xff, 0x08, 0x00]])).pixels == [255, 128]
  expect decode(concat(["P5 2 1 1 ", [0, 1]])).pixels == [0, 255]
}

expect decode("P2 1 1 255 0") fails Problem.unknown_format
expect decode("P5 2 2") fails Problem.cut_short
expect decode("P5 2 2 255 abc") fails Problem.cut_short
expect decode("P6 2147483647 2147483647 65535 abc") fails Problem.cut_short
expect decode("P5 0 2 255 ab") fails Problem.bad_header
expect decode("P5 1 99999999999999999999 255 ab") fails Problem.bad_header
expect decode("P5 1 1 0 a") fails Problem.bad_header
expect decode("P5 1 1 15 a") fails Problem.bad_pixels
expect decode("P5 1 1 255 aP5 1 1 255 b") fails Problem.extra_data

test "a comment may end with a carriage return" {
  expect decode("P5\r# a slide\r2 1\r255\rab").pixels == [97, 98]
}

// White space, and comments that hold anything but a line break.
fn any_gap(edit rng: random.Rng) -> List<u8> {
  var gap = List<u8>()
  for _ in 0..=rng.below(3) {
    if rng.chance(0.4) {
      gap.push('#')
      gap.extend(rng.bytes(rng.below(9)).filter(byte => byte is not '\n' | '\r'))
      gap.push("\n\r"[rng.below(2)])
    } else {
      gap.push(" \t\n\r"[rng.below(4)])
    }
  }

  gap
}

test "a header's spaces and comments make no difference to the picture" (seed: u32) {
  var rng = random.new(seed), file = copy "P5".bytes
  (width, height) = (1 + rng.below(12), 1 + rng.below(12))
  for number in [width, height, 255] { file += concat([any_gap(edit rng), "{number}"]) }
  pixels = rng.bytes(width * height)
  file.push(" \t\n\r"[rng.below(4)])
  expect decode(file + pixels) == Picture { width, height, pixels }
}
