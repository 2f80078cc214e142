test "a gray picture is read as it is" {
  expect decode(concat(["P5\n# a slide\n3 2\n255\n", [10, 32, 35, 0, 128, 255]]))
    == Picture { width: 3, height: 2, pixels: [10, 32, 35, 0, 128, 255] }
}

test "colors and other depths become gray" {
  expect decode(concat(["P6 2 1 255 ", [255, 0, 0, 10, 20, 60]])).pixels == [85, 30]
  expect decode(concat(["P5 2 1 4095 ", [0x0f, 0xff, 0x08, 0x00]])).pixels == [255, 128]
  expect decode(concat(["P5 2 1 1 ", [0, 1]])).pixels == [0, 255]
}

expect decode("P2 1 1 255 0") fails Problem.unknown_format
expect decode("P5 2 2") fails Problem.cut_short
expect decode("P5 2 2 255 abc") fails Problem.cut_short
expect decode("P6 2147483647 2147483647 65535 abc") fails Problem.cut_short
expect decode("P5 0 2 255 ab") fails Problem.bad_header
expect decode("P5 1 99999999999999999999 255 ab") fails Problem.bad_header
expect decode("P5 1 1 0 a") fails Problem.bad_header
expect decode("P5 1 1 15 a") fails Problem.bad_pixels
expect decode("P5 1 1 255 aP5 1 1 255 b") fails Problem.extra_data

test "a comment may end with a carriage return" {
  expect decode("P5\r# a slide\r2 1\r255\rab").pixels == [97, 98]
}
