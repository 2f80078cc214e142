// Turns the search's judgments into spots and scratches.
part of detect

// The round spots come first, then the doubtful rims, and then the pieces that fill the clumps.
fn list_spots(sieve: Sieve, surveyed: Survey, criteria: Criteria) -> List<Spot> {
  (smooth, judgments) = (sieve.clean, surveyed.judgments[..])
  cells = Circles.of(judgments.filter_map(judgment => judgment.cell()))
  var spots = round_spots(judgments)
  spots.append(set_aside(surveyed.rims.doubtful(smooth, cells, criteria).map(cover.grown)))

  seeds = clump_seeds(judgments, cells)
  spots.append(fill_clumps(sieve, seeds, spots, piece => {
    // A strip's peak is about 1.4 times as wide as the strip.
    peak = Circle { ..piece, radius: 1.4 * piece.radius }
    judgment = judge(smooth, sieve.smudges, peak, surveyed.outlined.circles, criteria)
    if judgment is :irregular(_, seed) { seed } else { none }
  }))

  spots
}

fn round_spots(judgments: [Judgment]) -> List<Spot> {
  judgments.filter_map(judgment => {
    if judgment is :round(round, shape) { to_spot(round.circle, shape) } else { none }
  })
}

fn clump_seeds(judgments: [Judgment], cells: Circles) -> List<Seed> {
  var seeds = List<Seed>()
  for judgment in judgments {
    match judgment {
      :round(round, _) => seeds.append(round.seeds_clear_of(cells))
      :irregular(peak, seed) => if not is_texture(peak, cells) { seeds.push(seed) }
      :scratch(_) | :nothing => {}
    }
  }

  seeds
}

// The cell that's across a line may have no peak of its own, so it's seeded unless it's known.
fn Round.seeds_clear_of(self, known: Circles) -> List<Seed> {
  @beyond.filter(seed => not known.are_near(seed.origin, blur_reach))
}

// Whether a peak is a small part of a round cell, such as the rim around a red cell's pale center.
fn is_texture(peak: Circle, cells: Circles) -> Bool {
  cells.any_near(peak.center, 0.0, (_, cell) => peak.radius < 0.7 * cell.radius)
}

// Fills what's around each seed with circles, and sifts out those that are only lines or one of the
// `known` spots. `reseed` is asked for another seed where a clump goes on beyond one's reach.
fn fill_clumps(
  sieve: Sieve,
  seeds: [Seed],
  known: [Spot],
  reseed: fn(Circle) -> Seed?,
) -> List<Spot> {
  filling = cover.fill(sieve.clean, seeds, sieve.line_width, reseed)
  set_aside(sieve.without_lines(filling, seeds.map(seed => seed.origin), known))
}

// By itself, a short piece of a rim looks like a scratch, so none is listed on a spot.
fn list_scratches(judgments: [Judgment], spots: [Spot]) -> List<Point> {
  listed = Circles.of(spots.map(each => each.circle()))
  judgments.filter_map(judgment => {
    :scratch(point) = judgment else return none
    if listed.are_near(point, blur_reach) { none } else { point }
  })
}

fn set_aside(doubtful: [Circle]) -> List<Spot> {
  doubtful.map(circle => to_spot(circle, :irregular))
}

fn to_spot(circle: Circle, shape: Shape) -> Spot {
  [some(x), some(y), some(radius)] = [circle.center.x, circle.center.y, circle.radius].map(
    spot.length_of
  ) else panic("a spot's center is in the picture")
  Spot { x, y, radius, shape }
}
