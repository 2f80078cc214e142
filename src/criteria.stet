// What counts as a cell, and the limits that the search derives from that.
import ./picture { Tone }

pub data Criteria {
  tone: Tone = :dark,
  min_diameter: F64 = 8.0,  // in pixels
  max_diameter: F64 = 60.0,
  min_contrast: F64 = 20.0,  // in levels of gray
  tolerance: F64 = 0.04,     // how far an outline may stray from a circle, as a share of the radius
}

// Anything narrower than this can't be a cell or a clump of cells.
pub fn Criteria.thin(self) -> F64 { 0.75 * @min_diameter }

// A picture can't tell a tight row of cells from a scratch, so a strip that's this wide is a clump.
pub fn Criteria.row_width(self) -> F64 { max(@min_diameter, 8.0) }

// The widest line that a cell may lie on. The first blur makes even a hairline a few pixels wide.
pub fn Criteria.line_width(self) -> F64 { max(@thin(), 6.0) }

// Grays that differ by less than this are alike, so a fainter line or stain is just slide.
pub fn Criteria.min_height(self) -> F64 { @min_contrast / 2.0 }
