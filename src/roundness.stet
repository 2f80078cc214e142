// Tells whether the points of an outline are round enough for a cell's.
part of detect

// How far the camera's noise and the steps between pixels may move an outline, in pixels.
const edge_noise = 0.1

// The same at its worst, for an outline that was drawn with hard, stepped edges.
const step_noise = 0.26

// A shape can't be judged from less of its outline than this.
const min_rays_seen = ray_count / 8

// A cell may be slightly oval, but lobes and bumps are the marks of a clump, so they get less
// leeway.
fn is_round(points: [Point], circle: Circle, leeway: F64) -> Bool {
  if points.size < min_rays_seen { return false }

  var gaps = points.map(point => circle.gap_to(point))
  if root_mean_square(gaps) > leeway + edge_noise { return false }

  // The quick waves differ from the others in their last bits, which only matters in a close call.
  lobe_limit = 0.4 * leeway + edge_noise
  if remove_quick_waves(edit gaps, points, circle) {
    if are_within(gaps, 0.999_999 * lobe_limit) { return true }
    if not are_within(gaps, 1.000_001 * lobe_limit) { return false }
  }

  are_within(lobes(points, circle), lobe_limit)
}

fn are_within(gaps: [F64], lobe_limit: F64) -> Bool {
  root_mean_square(gaps) <= lobe_limit and gaps.all(gap => gap.abs() <= 3.5 * lobe_limit)
}

// Does what `lobes` does, without angles. Returns false if a wave is too weak for that to be safe.
fn remove_quick_waves(edit gaps: [F64], points: [Point], circle: Circle) -> Bool {
  var cosines = List.filled(points.size, 0.0), sines = List.filled(points.size, 0.0)
  for at, point in points {
    (x, y) = (point.x - circle.center.x, point.y - circle.center.y)
    scale = 1.0 / (x * x + y * y)
    (cosines[at], sines[at]) = ((x * x - y * y) * scale, 2.0 * x * y * scale)
  }

  remove_wave(edit gaps, cosines)
  remove_wave(edit gaps, sines)
  math.dot(cosines, cosines) > 0.1 and math.dot(sines, sines) > 0.1
}

// A tight ring of cells is about as round as an outlined cell, but it has bumps that a rim doesn't.
fn is_ring_of_cells(smooth: Plane, points: [Point], circle: Circle, levels: Levels) -> Bool {
  smooth.sample(circle.center) < levels.at(0.2)
    and root_mean_square(lobes(points, circle)) > step_noise
}

// How far each point is from the circle, apart from an oval's gaps, which rise and fall twice in a
// turn.
fn lobes(points: [Point], circle: Circle) -> List<F64> {
  var gaps = points.map(point => circle.gap_to(point))
  angles = points.map(point => (point.y - circle.center.y).atan2(point.x - circle.center.x))
  remove_wave(edit gaps, angles.map(angle => (2.0 * angle).cos()))
  remove_wave(edit gaps, angles.map(angle => (2.0 * angle).sin()))
  gaps
}

fn root_mean_square(values: [F64]) -> F64 { (math.dot(values, values) / F64(values.size)).sqrt() }

// Subtracts the multiple of `wave` that best matches `values`.
fn remove_wave(edit values: [F64], wave: [F64]) {
  amount = math.dot(values, wave) / math.dot(wave, wave)
  for i, height in wave { values[i] -= amount * height }
}
