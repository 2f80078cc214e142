// Judges the outlines that lie on a mesh. Its lines leave too little of a rim to follow, so each is
// mended first, in a small picture of its own.
part of detect

// The true circles of the rims that are fit to be cells, and of those that aren't.
pub data Meshed { whole: List<Circle> = [], doubtful: List<Circle> = [] }

type Mended { circle: Circle, is_whole: Bool }

// Finds the rims in and near a tile that are wider than the squares of its mesh, if it has one.
pub fn meshed_in(smooth: Plane, smudges: Smudges, tile: Area, criteria: Criteria) -> Meshed {
  // Rims are looked for up to twice the size of the largest cell, as everywhere else.
  widest = min(criteria.max_diameter, F64(smooth.width + smooth.height))
  min_height = criteria.min_height()
  fine = mesh.find(smooth, tile, max_spacing: widest, 0.8 * min_height) else return Meshed {}
  area = tile.grown(mesh.run).within(smooth.width, smooth.height)
  stencil = fine.stencil(smooth, smudges, area, min_height)
  var found = Meshed {}

  // A hoop is a rim's middle, so it's a little smaller than the cell.
  for rough in hoops.find(stencil, min_radius: 0.4 * fine.spacing, max_radius: widest) {
    rim = judge_hoop(smooth, smudges, fine, rough, criteria) else continue
    if 2.0 * rim.circle.radius < fine.spacing { continue }
    if rim.is_whole { found.whole.push(rim.circle) } else { found.doubtful.push(rim.circle) }
  }

  found
}

// `rough` was fitted to the part of a rim that's in one tile.
fn judge_hoop(
  smooth: Plane,
  smudges: Smudges,
  fine: Mesh,
  rough: Circle,
  criteria: Criteria,
) -> Mended? {
  around = Area.around(rough.center, 1.1 * rough.radius + F64(mesh.run))
  in_view = around.within(smooth.width, smooth.height)
  stencil = fine.stencil(smooth, smudges, in_view, criteria.min_height())
  hoop = try hoops.confirm(stencil, rough)
  wanted = Area.around(hoop.circle.center, 1.1 * hoop.circle.radius + 6.0)
  if not around.covers(wanted) { return none }

  patch = wanted.within(smooth.width, smooth.height)
  corner = Point { x: F64(patch.left), y: F64(patch.top) }
  in_patch = Circle { ..hoop.circle, center: hoop.circle.center.moved(corner, -1.0) }
  rim = try judge_mended(hoops.mended(stencil, patch, hoop.circle.center), in_patch, criteria)
  Mended {
    circle: Circle { ..rim.circle, center: rim.circle.center.plus(corner) },
    is_whole: rim.is_whole and hoop.is_clear,
  }
}

// `heights` is a picture with bright cells, and `hoop` is the middle of the rim that it's for.
fn judge_mended(heights: Picture, hoop: Circle, criteria: Criteria) -> Mended? {
  var smooth = Plane.smooth(heights, :bright)
  smooth.hold(Area { left: 0, top: 0, right: heights.width, bottom: heights.height })
  search = rims.Search {
    smooth,
    max_radius: 2.0 * hoop.radius,
    min_contrast: criteria.min_contrast,
  }

  no_smudges = Smudges.of([])
  var doubtful: Mended? = none
  for top in 0..heights.height by rims.tile {
    for left in 0..heights.width by rims.tile {
      for rim in search.in_tile(left, top, (_, _) => {}) {
        if rim.circle.differs_by(hoop) > criteria.line_width() { continue }
        if whole_rim(smooth, no_smudges, rim, criteria) is some(round) {
          return Mended { circle: round.circle, is_whole: true }
        }

        // Scraps of a mesh, or of several cells, may lie on a circle, but don't mend into one.
        lost = rim.crossings.count(crossing => crossing is :lost(_))
        if 8 * lost <= rim.crossings.size <= 4 * rim.curved.size {
          doubtful = Mended { circle: rim.circle, is_whole: false }
        }
      }
    }
  }

  doubtful
}

// A whole, mended rim replaces what was made of it with the mesh in the way.
fn Rims.prefer_mended(edit self, smooth: Plane) {
  whole = Circles.of(copy @meshed.whole)
  @outlines.retain(each => not is_replaced(each.round.circle, whole))
  @fragments.retain(each => not is_replaced(each.circle, whole))
  @outlines.append(parallel.map(@meshed.whole, circle => {
    Outline { round: Round { circle, beyond: [] }, surround: height_around(smooth, circle) }
  }))
}

// Whether a rim that didn't mend well was found to be a cell anyway.
fn is_counted(rim: Circle, cells: Circles) -> Bool {
  cells.any_near(rim.center, 0.0, (_, cell) => cell.gap_to(rim.center) < -0.8 * rim.radius)
}

// No other rim runs into a whole one from outside, but a small one may lie mostly inside it.
pub fn is_replaced(circle: Circle, whole: Circles) -> Bool {
  whole.any_near(circle.center, circle.radius + 1.0, (_, rim) => {
    circle.radius > 0.7 * rim.radius or rim.gap_to(circle.center) + circle.radius > 6.0
  })
}
