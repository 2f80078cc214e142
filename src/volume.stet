// Turns a count into cells per millilitre. The options' limits allow figures of more than 20
// digits, and a student has to be able to get the same one by hand, so the arithmetic is exact.
import big { Integer }
import ./grid { Extent }
import ./sizes { MicronsPerPixel }

pub type Depth = F64 where 1.0 <= it <= 10_000.0, "must be from 1 to 10,000"
pub type Dilution = F64 where 1.0 <= it <= 1_000_000.0, "must be from 1 to 1,000,000"

// `units` divided by 10 to the power of `places`.
pub type Number { units: Integer, places: Size }

// The decimal that a float is printed as, so that 0.1 is just a tenth.
fn Number.as_printed(value: F64) -> Number {
  printed = "{value}"
  (whole, after_point) = printed.cut('.')
  fraction = after_point else ""
  units = Integer.parse_decimal(whole + fraction) else panic("no option's value has an exponent")
  Number { units, places: fraction.size }
}

pub Number is Shown {
  fn text(self) -> Text {
    digits = @units.decimal().pad_start(@places + 1, '0')
    point = digits.size - @places
    "{digits[..point]}.{digits[point..]}".without_trailing_zeros().trim_suffix(".")
  }
}

// What lies under each square. Its side and its depth are in microns.
pub data Sample { side: Number, depth: Number, dilution: Number }

pub fn Sample.new(
  spacing: Extent,
  scale: MicronsPerPixel,
  depth: Depth,
  dilution: Dilution,
) -> Sample {
  // The spacing is in hundredths of a pixel.
  pixel = Number.as_printed(scale)
  Sample {
    side: Number { units: pixel.units.mul_int(spacing), places: pixel.places + 2 },
    depth: Number.as_printed(depth),
    dilution: Number.as_printed(dilution),
  }
}

const cubic_microns_per_ml = 1_000_000_000_000

// Whether a figure is within a half of cells × dilution × 10¹² ÷ (squares × side² × depth).
pub spec fn Sample.gives(self, cells: Int, squares: Int, figure: Int) -> Bool {
  above = cells * @dilution.units.value() * 1_000_000_000_000
    * big.power(10, 2 * @side.places + @depth.places)
  below = squares * @side.units.value() * @side.units.value() * @depth.units.value()
    * big.power(10, @dilution.places)
  2 * (figure * below - above).abs() <= below.abs()
}

pub fn Sample.cells_per_ml(self, cells: Int, squares: Int) -> Integer {
  require squares > 0
  claim @gives(cells, squares, result.value())

  ten = Integer.from_int(10)
  undiluted = @dilution.units.mul_int(cells).mul_int(cubic_microns_per_ml)
  total_volume = @side.units.mul_int(squares).mul(@side.units).mul(@depth.units)
  undiluted.mul(ten.pow(2 * @side.places + @depth.places))
      .div_rounded(total_volume.mul(ten.pow(@dilution.places)), :half_up)
    else panic("a square has a volume")
}
