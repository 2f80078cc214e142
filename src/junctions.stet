// Sifts out what was listed but is only lines, or the places where they meet.
import parallel
import ./circles { Circles }
import ./cover { Piece }
import ./geometry { Area, Circle, Point }
import ./ink { Ink, usual_reach }
import ./outline { blur_reach, levels_of, ray_count, ways }
import ./plane { Plane }
import ./rows
import ./smudges { Smudges }
import ./spot { Spot }

// The picture as it's searched, and as it was `taken`. Erasing a dark line leaves blots where
// another crossed it, which only the second can tell from cells.
pub data Sieve { clean: read Plane, taken: read Plane, smudges: read Smudges, line_width: F64 }

fn Sieve.was_erased(self, circle: Circle) -> Bool { @smudges.near(circle).has(:dark) }

fn Sieve.view_of(self, circle: Circle) -> Plane {
  area = Area.around(circle.center, circle.radius + usual_reach)
  if @was_erased(circle) { @taken.holding(area) } else { @clean.holding(area) }
}

// Below half of its height, a line looks wider than it is.
fn Sieve.max_width(self) -> F64 { @line_width + blur_reach }

// A clump's filling may begin on a crossing, and run along wide lines into the round `spots` that
// they touch. This leaves out those pieces. But a spot stays in doubt if it holds one of the
// `origins`, where the fillings began.
pub fn Sieve.without_lines(self, pieces: [Piece], origins: [Point], spots: [Spot]) -> List<Circle> {
  round = spots.filter(each => each.shape is :round).map(each => each.circle())
  cells = Circles.of(round)
  doubted = Set.of(origins.flat_map(origin => cells.places_near(origin, -blur_reach)))
  circles = pieces.map(piece => piece.circle)

  // Most pieces are part of something that's plainly wider than a crossing.
  wide = circles.filter(each => {
    each.radius > @max_width()
      and @clean.has_around(each.center, each.radius)
      and not cells.are_near(each.center, each.radius)
  })

  sure = Circles.of(wide)
  set_aside = Circles.of(spots.filter(each => each.shape is :irregular).map(each => each.circle()))
  solid = parallel.filter(pieces, piece => {
    Circle { center, radius } = piece.circle

    // A piece of a rim that's set aside already would only widen it, toward any line that meets it.
    if set_aside.any_near(center, 0.0, (_, rim) => rim.gap_to(center) + radius < blur_reach) {
      return false
    }

    if sure.are_near(center, radius) or cells.any_near(center, 0.0, (at, _) => doubted.has(at)) {
      return true
    }

    if cells.any_near(center, 0.0, (_, cell) => radius < cell.radius + blur_reach) { return false }

    nearby = Set.of(cells.places_near(center, radius + usual_reach)).map(at => round[at])
    not @is_all_lines(piece, nearby)
  })

  // The next piece may be on a line that runs between two cells of the clump. A rim needs no such
  // link, since its own circle overlaps whatever it touches.
  kept = Circles.of(solid.map(piece => piece.circle))
  circles.filter(each => {
    may_link = not set_aside.are_near(each.center, each.radius)
    kept.any_near(each.center, 0.5 * each.radius, (_, other) => may_link or other == each)
  })
}

fn Sieve.is_all_lines(self, piece: Piece, cells: [Circle]) -> Bool {
  circle = Circle { ..piece.circle, radius: piece.circle.radius - cover.margin }
  if circle.radius > 1.5 * @max_width() { return false }

  smooth = @view_of(circle)
  var level = piece.level
  if @was_erased(circle) {
    // The background may have been evened out too.
    around = Circle { ..circle, radius: max(circle.radius, @line_width) }
    level += levels_of(smooth, around).background - levels_of(@clean, around).background
  }

  Ink { smooth, level, cells, max_width: @max_width() }.is_all_lines(circle)
}

// A crossing may pass for a small cell, if its lines hide most of the outline or one is erased.
pub fn Sieve.without_crossings(self, spots: [Spot], min_contrast: F64) -> List<Spot> {
  parallel.map(spots, found => @confirmed(found, min_contrast)).filter_map(found => found)
}

// A cell has ink all around, and some that's on no line. With only one of those, it's doubtful.
fn Sieve.confirmed(self, found: Spot, min_contrast: F64) -> Spot? {
  circle = found.circle()
  if found.shape is not :round { return found }

  smudged = @smudges.near(circle)
  if circle.radius > @line_width and not smudged.has(:dark) { return found }

  smooth = @view_of(circle)
  edge = ways.from(circle.center, circle.radius - 1.0)
  (heights, background) = (smooth.sample_row(edge), levels_of(smooth, circle).background)
  level = background + max(rows.quantile(heights, 0.3) - background, min_contrast) / 2.0
  gaps = smooth.has_each(edge) & rows.mask<ray_count>(k => heights[k] < level)

  // Gaps only count where a dark line was erased, as the outline has been traced everywhere else. A
  // pale line may make one in a true cell, and a large, oval rim strays from its circle.
  is_small = circle.radius <= 2.0 * @line_width
  allowed = if is_small { 0 } else { smooth.has_each(edge).count_ones() / 3 }
  is_open = gaps.count_ones() > allowed and smudged.has(:dark) and not smudged.has(:pale)
  is_lines =
    is_small and Ink { smooth, level, cells: [], max_width: @max_width() }.is_all_lines(circle)
  if is_open and is_lines { return none }
  if is_open or is_lines { Spot { ..found, shape: :irregular } } else { found }
}
