import random

fn figure(sample: Sample, cells: Int, squares: Int) -> Text {
  sample.cells_per_ml(cells, squares).decimal()
}

test "a Neubauer chamber's large square holds a ten-thousandth of a millilitre" {
  expect figure(Sample(200_000, 0.5, 100.0, 1.0), 1, 1) == "10000"
  expect figure(Sample(200_000, 0.5, 100.0, 2.0), 180, 4) == "900000"
  expect figure(Sample(200_000, 0.5, 100.0, 2.0), 0, 4) == "0"
}

test "the figure is the nearest whole number" {
  expect figure(Sample(5000, 1.0, 100.0, 1.0), 10, 6) == "6666667"
  expect figure(Sample(5000, 1.0, 100.0, 1.0), 5, 6) == "3333333"
  expect figure(Sample(1000, 1000.0, 10_000.0, 1.0), 5, 2) == "3"
}

test "the figure is exact at the options' limits" {
  expect figure(Sample(100, 0.01, 1.0, 1_000_000.0), 100_000, 3) == "3".repeat(27)
  expect figure(Sample(214_748_364_700, 1000.0, 10_000.0, 1.0), 100_000, 1) == "0"
}

test "the side, the depth and the dilution are shown in full" {
  sample = Sample(16_667, 0.3125, 20.5, 1_000_000.0)
  expect "{sample.side} {sample.depth} {sample.dilution}" == "52.084375 20.5 1000000"
  expect "{Sample(100, 0.01, 1.0, 1.0).side}" == "0.01"
  expect "{Sample(10_000, 10.0, 1.0, 1.0).side}" == "1000"
}

test "the figure is what floats give, as far as they go" (seed: u32) {
  var rng = random.new(seed)
  (spacing, cells, squares) = (100 + rng.below(100_000), rng.below(10_000), 1 + rng.below(400))
  scale = 0.01 + 999.0 * rng.float().powi(6)
  (depth, dilution) = (1.0 + 9999.0 * rng.float(), 1.0 + 999_999.0 * rng.float().powi(6))
  side = F64(spacing) / 100.0 * scale
  roughly = F64(cells) * dilution / (F64(squares) * side * side * depth / 1e12)
  exact = Sample(spacing, scale, depth, dilution).cells_per_ml(cells, squares).to_float()
    else panic("it has under 40 digits")
  expect exact.is_near(roughly, 0.5 + 1e-12 * roughly)
}
