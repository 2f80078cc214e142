// The command line, and what its options mean for the search, the grid and the concentration.
import cli
import ./criteria { Criteria }
import ./grid { Axis, Grid }
import ./picture { Picture, Tone }
import ./sizes { MicronsPerPixel }
import ./spot
import ./squares { Selection }
import ./volume { Depth, Dilution, Sample }

// Counts and sizes the round cells in microscope pictures, and writes an answer sheet for each.
pub data Options {
  pictures: Pictures,
  out: cli.File,                  // the folder for the answers
  grid: Spacing = 100.0,          // the side of a counting square, in pixels
  grid_x: Position = 0.0,         // where any upright grid line is, in pixels from the left
  grid_y: Position = 0.0,         // where any level grid line is, in pixels from the top
  cells: Tone = :dark,            // whether cells are darker or brighter than the slide
  min_diameter: Diameter = 8.0,   // ignore smaller spots, in pixels
  max_diameter: Diameter = 60.0,  // set larger spots aside, in pixels
  contrast: Contrast = 20.0,      // ignore fainter spots, in levels of gray out of 255
  tolerance: Percent = 4.0,       // how far a cell's outline may stray from a circle, in percent
  scale: MicronsPerPixel?,        // microns per pixel, to give sizes in microns
  depth: Depth?,                  // the chamber's depth in microns, to give cells per millilitre
  dilution: Dilution?,            // how many times the sample was diluted (1 by default)
  squares: Selection?,            // the squares to use, as in 2:2,3:2-4:5 (default: all whole)
  verdicts: cli.File?,            // a CSV file of how many cells the teacher sees in each clump
  pool: Bool,                     // also print one concentration for all the pictures together
}
  where min_diameter <= max_diameter, "--min-diameter is above --max-diameter",
    depth is none or scale is not none, "--depth needs --scale",
    dilution is none or depth is not none, "--dilution needs --depth",
    squares is none or depth is not none, "--squares needs --depth",
    verdicts is none or depth is not none, "--verdicts needs --depth",
    not pool or depth is not none, "--pool needs --depth"

pub Options is cli.Cli {
  pictures as "PICTURE",
  out as "-o --out FOLDER",
  cells as "--cells",
  squares as "--squares LIST",
  verdicts as "--verdicts FILE"
}

// No picture has a side of 2^31 pixels.
const longest_side = 2_147_483_647.0

pub type Pictures = List<cli.File> where it.size > 0, "name at least one picture"
pub type Spacing = F64 where 1.0 <= it <= longest_side, "must be at least 1 pixel, and below 2^31"
pub type Position = F64 where 0.0 <= it <= longest_side, "must be at least 0, and below 2^31"
pub type Diameter = F64 where 4.0 <= it <= longest_side, "must be at least 4 pixels, and below 2^31"
pub type Contrast = F64 where 1.0 <= it <= 255.0, "must be from 1 to 255"
pub type Percent = F64 where 0.0 <= it <= 100.0, "must be from 0 to 100"

pub fn Options.criteria(self) -> Criteria {
  Criteria {
    tone: @cells,
    min_diameter: @min_diameter,
    max_diameter: @max_diameter,
    min_contrast: @contrast,
    tolerance: @tolerance / 100.0,
  }
}

fn length_of(pixels: F64) -> spot.Length {
  spot.length_of(pixels) else panic("the options' ranges fit in a Length")
}

pub fn Options.grid_over(self, source: Picture) -> Grid {
  (spacing, x, y) = (length_of(@grid), length_of(@grid_x), length_of(@grid_y))
  Grid {
    columns: Axis(source.width * spot.per_pixel, spacing, x),
    rows: Axis(source.height * spot.per_pixel, spacing, y),
  }
}

// It's the same for every picture. Returns none unless a concentration is asked for.
pub fn Options.sample(self) -> Sample? {
  depth = try @depth
  scale = @scale else panic("--depth needs --scale")
  Sample(length_of(@grid), scale, depth, @dilution else 1.0)
}
