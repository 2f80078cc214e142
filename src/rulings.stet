// Finds the straight lines that would mislead the search for spots. Beside a pale line, the slide
// itself stands out like a cell. And a dark line by the picture's edge can't be seen to be narrow.
//
// "Pale" and "dark" are as for dark cells. For bright ones, they're the other way around.
import ./geometry { Point }
import ./grooves { Groove, Relief, Shade }
import ./lines { Line }
import ./rows

// How high the slide is beside a line, `at` pixels along it.
pub data Station { at: F64, slide: F64 }

// The stretch of a line from `start` to `end`, which is `depth` below the slide. The line's margin
// takes in its blur. There's at least one station, and they're in order.
pub data Ruling { line: Line, start: F64, end: F64, depth: F64, stations: List<Station> }

// How high the slide is at the next station from here.
pub fn slide_at(stations: [Station], at: F64) -> F64 {
  stations[min(stations.partition_point(station => station.at < at), stations.size - 1)].slide
}

// A line is looked for where it crosses one row or column out of this many.
const probe_spacing = 12

// Sections are this many pixels apart. Once a line is well known, two in three are skipped.
const step = 4.0
const well_known = 16

// A line is begun from this many sections in a row, and may then be out of sight for `max_gap`.
const first_run = 3
pub const max_gap = 96.0

// How far noise and the steps between pixels may change a line's place or its width.
const slack = 1.25

// The scallops along a tight row of cells are deeper than this.
const max_waver = 0.35

// A line may cross this many steps of others before it's seen again.
const max_debt = 8

// A short dark line may be part of a large rim.
fn min_sightings(shade: Shade) -> Int {
  if shade is :pale { 5 } else { 8 }
}

// A line is found if one of the picture's dips is on a clear stretch of it.
pub fn find(relief: Relief) -> List<Ruling> {
  var found = List<Ruling>(), followed = Followed(relief.width(), relief.height())
  for dip in relief.dips(probe_spacing) {
    if followed.has(dip) { continue }

    track = track_through(relief, dip) else continue
    ruling = track.ruling(relief)

    // Otherwise a long groove would be followed again from each of its dips.
    if ruling is not none or track.sightings.size > 2 * well_known { followed.add(track) }
    if ruling is some(each) { found.push(each) }
  }

  found
}

// Which squares of the picture a track has passed through.
type Followed { columns: Int, rows: Int, squares: List<Bool> }

const square_side = 4

fn Followed.new(width: Size, height: Size) -> Followed {
  (columns, row_count) = (width.ceil_div(square_side), height.ceil_div(square_side))
  Followed { columns, rows: row_count, squares: List.filled(columns * row_count, false) }
}

fn Followed.square_at(self, point: Point) -> Int {
  (point.y / F64(square_side)).to_int_clamped(0, @rows - 1) * @columns
    + (point.x / F64(square_side)).to_int_clamped(0, @columns - 1)
}

fn Followed.has(self, point: Point) -> Bool { @squares[@square_at(point)] }

// A track may have skipped its last few steps.
fn Followed.add(edit self, track: Track) {
  (first, last) = track.span()
  for at in -4..=((last - first) / 3.0).to_int_clamped() + 4 {
    middle = track.point(first + 3.0 * F64(at))
    for aside in [-4.5, -1.5, 1.5, 4.5] {
      @squares[@square_at(middle.moved(track.along.quarter_turned(), aside))] = true
    }
  }
}

fn track_through(relief: Relief, dip: Point) -> Track? {
  var track = Track { origin: dip, along: try relief.grain(dip) }
  track.begin(relief)
  if track.sightings.size < first_run { return none }

  for sense in [1.0, -1.0] { track.follow(relief, sense) }
  track
}

// A groove that was seen `at` pixels along a track. Its places are measured from the track's axis.
type Sighting { at: F64, groove: Groove }

// A groove that's being followed, near an axis from `origin`.
type Track {
  origin: Point,
  along: Point,
  sightings: List<Sighting> = [],
  banks: List<Station> = [],  // what's beside it at each step, apart from where it opens out
  credit: Int = 0,            // the steps at which it was seen, less those where it opens out

  // The sums for fitting a straight line to the sightings' middles.
  total: Point = Point { x: 0.0, y: 0.0 },
  moment: Point = Point { x: 0.0, y: 0.0 },
}

// How far the fitted line is from the axis. With few sightings, it leans toward the axis's way.
fn Track.middle_at(self, at: F64) -> F64 {
  count = F64(max(@sightings.size, 1))
  spread = @moment.moved(@total, -@total.x / count)
  @total.y / count + spread.y / (spread.x + step) * (at - @total.x / count)
}

// The point on the fitted line, or this far to one side of it.
fn Track.point(self, at: F64, aside: F64 = 0.0) -> Point {
  @origin.moved(@along, at).moved(@along.quarter_turned(), @middle_at(at) + aside)
}

// Where the first and the last sightings are.
fn Track.span(self) -> (F64, F64) {
  var first = 0.0, last = 0.0
  for seen in @sightings { (first, last) = (min(first, seen.at), max(last, seen.at)) }
  (first, last)
}

// `groove` is measured from the fitted line, and stands for this many steps.
fn Track.add(edit self, at: F64, groove: Groove, steps: Int = 1) {
  seen = groove.moved(@middle_at(at))
  place = Point { x: at, y: seen.middle }
  (@total, @moment) = (@total.plus(place), @moment.moved(place, at))
  @sightings.push(Sighting { at, groove: seen })
  for _ in 0..steps { @banks.push(Station { at, slide: groove.slide }) }
  @credit += steps
}

// Adds the first few sightings, for as long as they're in a row and alike.
fn Track.begin(edit self, relief: Relief) {
  @add(0.0, relief.section(@origin, @along).groove(relief) else return)
  for sense in [1.0, -1.0] {
    var at = sense * step
    while @sightings.size < first_run {
      groove = relief.section(@point(at), @along).groove(relief) else break
      is_steady = @sightings.all(seen => (groove.width - seen.groove.width).abs() < 0.8 * slack)
      if not is_steady or groove.middle.abs() > slack { break }

      @add(at, groove)
      at += sense * step
    }
  }
}

// Goes on one way, past whatever hides the groove, until it has been lost for too long.
fn Track.follow(edit self, relief: Relief, sense: F64) {
  var latest = @sightings.max_by(seen => sense * seen.at) else panic("the track has begun")
  var at = latest.at + sense * step
  width = @sightings[0].groove.width
  while (at - latest.at).abs() <= max_gap
      and @credit > -max_debt
      and relief.is_searched(@point(at)) {
    section = relief.section(@point(at), @along)
    var steps = 1
    if section.groove(relief) is some(groove)
        and groove.middle.abs() <= slack
        and (groove.width - width).abs() <= slack {
      is_as_before = @sightings.last_items(2)
        .all(seen => (groove.slide - seen.groove.slide).abs() < relief.min_depth)
      if is_as_before and @sightings.size >= well_known { steps = 3 }
      @add(at, groove, steps)
      latest = Sighting { at, groove }
    } else if relief.shade is :dark {
      if section.is_blank(latest.groove.slide - relief.min_depth) { break }
    } else if section.opens_out(latest.groove) {
      // A line only does that where another crosses it, but a gap between cells nearly always does.
      @credit -= 1
    } else if section.slide(:pale) is some(slide) {
      @banks.push(Station { at, slide })
    }

    at += sense * step * F64(steps)
  }
}

// Returns none unless the groove was often seen with bare slide beside it.
fn Track.ruling(self, relief: Relief) -> Ruling? {
  if @credit < 0 { return none }

  stations = stations_from(@banks.sorted_by(each => each.at))
  clear = @sightings.filter(seen => {
    (seen.groove.has_flat_side or relief.shade is :dark)
      and (seen.groove.slide - slide_at(stations, seen.at)).abs() < relief.min_depth
  })

  if clear.size < min_sightings(relief.shade) { return none }
  if not clear.any(seen => @is_straight(relief, seen)) { return none }

  left = rows.quantile(clear.map(seen => seen.groove.left - @middle_at(seen.at)), 0.5)
  right = rows.quantile(clear.map(seen => seen.groove.right - @middle_at(seen.at)), 0.5)
  (first, last) = @span()
  (way, stretch) = (@point(0.0).way_to(@point(1.0)), @point(0.0).distance_to(@point(1.0)))
  Ruling {
    line: Line {
      through: @point(0.0, (left + right) / 2.0),
      along: way,
      margin: (right - left) / 2.0 + 0.4,
    },
    start: first * stretch - max_gap,
    end: last * stretch + max_gap,
    depth: rows.quantile(clear.map(seen => seen.groove.slide - seen.groove.floor), 0.5),
    stations,
  }
}

// There's a station for every fourth bank, which goes by this many of those around it.
const banks_per_station = 31

// In a crowd, most of the banks may be cells, so the slide's height is a low one.
fn stations_from(banks: [Station]) -> List<Station> {
  slides = without_crossings(banks.map(each => each.slide))
  List.filled_by(banks.size.ceil_div(4), number => {
    first = max(min(4 * number - banks_per_station / 2, slides.size - banks_per_station), 0)
    nearby = slides[first..].first_items(banks_per_station)
    Station { at: banks[4 * number].at, slide: rows.quantile(nearby, 0.2) }
  })
}

// Fills in the dips of one or two steps, which is where another line crosses.
fn without_crossings(slides: [F64]) -> List<F64> {
  near = List.filled_by(slides.size, at => [max(at - 1, 0), at, min(at + 1, slides.size - 1)])
  highest = near.map(places => max(max(slides[places[0]], slides[places[1]]), slides[places[2]]))
  near.map(places => min(min(highest[places[0]], highest[places[1]]), highest[places[2]]))
}

// Whether the groove's walls are straight for two steps on either side of a sighting, as the sides
// of cells aren't. With only one wall in view, there's less to go by, so that gets less leeway.
fn Track.is_straight(self, relief: Relief, seen: Sighting) -> Bool {
  leeway = if seen.groove.is_cut { max_waver } else { slack }
  var earlier = List<Groove>()
  for k in -5..=5 {
    point = @point(seen.at + 0.4 * step * F64(k))
    groove = relief.section(point, @along).groove(relief) else return false
    if not earlier.all(other => groove.is_like(other, leeway)) { return false }
    earlier.push(groove)
  }

  true
}
