// The histogram of the cells' diameters. Sizes here are in hundredths of the unit that the user
// sees, so that a diameter is always in the bar that its printed value suggests.
import ./spot { Length }
import ./tally

// No light microscope is outside this range, and within it a hundredth of the unit is fine enough.
pub type MicronsPerPixel = F64 where 0.01 <= it <= 1000.0

pub type Unit = pixels | microns(MicronsPerPixel)

pub fn Unit.symbol(self) -> Str {
  if self is :pixels { "px" } else { "µm" }
}

// Converts a length from hundredths of a pixel.
pub fn Unit.convert(self, length: Length) -> Size {
  :microns(scale) = self else return length
  (F64(length) * scale).round().to_int(0, 1 << 56) else panic("a length and a scale are bounded")
}

// The first of 1, 2, 5, 10, 20 and so on that's at least a pixel. It doesn't depend on the cells,
// so the histograms of two slides can be compared.
pub fn Unit.bar_width(self) -> Int {
  pixel = @convert(spot.per_pixel)
  var power = 1
  while 5 * power < pixel { power *= 10 }
  [power, 2 * power].first_where(width => width >= pixel) else (5 * power)
}

// Bar `i` counts the sizes from `start + i * bar_width` up to the next bar's, which it leaves out.
pub data Histogram { start: Int, bar_width: Int, counts: List<Int> }

pub fn histogram(diameters: [Size], bar_width: Int) -> Histogram {
  require bar_width > 0
  claim result.counts.sum() == diameters.size
  claim every bar in 0..result.counts.size {
    result.counts[bar] == diameters.count(size => (size - result.start) / bar_width == bar)
  }

  claim every bar in 0..result.counts.size {
    from = result.start + bar * bar_width
    result.counts[bar] == diameters.count(size => from <= size < from + bar_width)
  }

  claim every size in diameters { size < result.start + result.counts.size * bar_width }

  claim result.bar_width == bar_width and every size in diameters { result.start <= size }

  (some(smallest), some(largest)) = (diameters.min(), diameters.max())
    else return Histogram { start: 0, bar_width, counts: [] }

  start = smallest - smallest % bar_width
  counts =
    tally.by_bin(diameters, (largest - start) / bar_width + 1, size => (size - start) / bar_width)
  Histogram { start, bar_width, counts }
}

// Shows hundredths as a decimal.
pub fn text(size: Size) -> Text {
  claim result.bytes == two_places(size)

  "{size / 100}.{(size % 100).zero_pad(2)}"
}

// The whole part, a point, the tenths and the hundredths.
pub spec fn two_places(hundredths: Int) -> [u8] {
  signed_decimal(hundredths / 100)
    + ['.']
    + signed_decimal(hundredths % 100 / 10)
    + signed_decimal(hundredths % 10)
}

expect histogram([1299, 1000, 1099, 1100], 100)
  == Histogram { start: 1000, bar_width: 100, counts: [2, 1, 1] }

expect histogram([], 100).counts.is_empty()
expect Unit.pixels.bar_width() == 100

expect [0.01, 0.16, 0.25, 0.5, 0.65].map(scale => Unit.microns(scale).bar_width())
  == [1, 20, 50, 50, 100]

expect text(Unit.microns(0.25).convert(2820)) == "7.05"
