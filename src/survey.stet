// Goes over the picture a region at a time, and judges its rims and peaks while it's in the cache.
part of detect

// `judgments` has the peaks' and then the whole rims', less the peaks that only come from those
// rims. The shoulders are many, so they stay in a list for each tile.
type Survey {
  judgments: List<Judgment>,
  rims: Rims,
  outlined: Outlined,
  shoulders: List<List<Shoulder>>,
}

// `place` is the peak's, in the list of candidates.
type JudgedPeak { place: Int, judgment: Judgment }

// What a tile has. `number` is its place in reading order.
type Tile { number: Int, rims: Rims = Rims {}, shoulders: List<Shoulder> = [] }

// What a region has, or all of them together. The peaks that are nothing are left out.
type Region { peaks: List<JudgedPeak> = [], tiles: List<Tile> = [] }

fn survey(smooth: Plane, smudges: Smudges, candidates: [Circle], criteria: Criteria) -> Survey {
  Region { peaks: judged, tiles } = take survey_regions(smooth, smudges, candidates, criteria)
  var found = Rims {}, shoulders = List<List<Shoulder>>()
  for tile in take tiles {
    found.append(take tile.rims)
    shoulders.push(take tile.shoulders)
  }

  found.prefer_mended(smooth)
  outlined = Outlined.of(found.outlines)
  var judgments = List<Judgment>()
  for peak in take judged {
    if is_from_rim(smooth, peak.judgment, outlined, criteria) { continue }
    judgments.push(take peak.judgment)
  }

  for each in found.outlines { judgments.push(judge_round(smooth, each.round, criteria)) }
  Survey { judgments, rims: found, outlined, shoulders }
}

// Nearly all that's sampled for a cell is within this margin of its peak or its edge.
fn region_margin(criteria: Criteria, width: Size, height: Size) -> Int {
  (0.8 * criteria.max_diameter).to_int_clamped(32, 32 + width + height)
}

// How far apart the seams between regions are, in a picture of this size.
pub fn region_side(criteria: Criteria, width: Size, height: Size) -> Int {
  (8 * region_margin(criteria, width, height)).round_up(rims.tile)
}

// Both lists are in order, however the regions are cut.
fn survey_regions(
  smooth: Plane,
  smudges: Smudges,
  candidates: [Circle],
  criteria: Criteria,
) -> Region {
  margin = region_margin(criteria, smooth.width, smooth.height)
  side = region_side(criteria, smooth.width, smooth.height)
  across = smooth.width.ceil_div(side)
  var places = List.filled(across * smooth.height.ceil_div(side), List<u32>())
  for place, peak in candidates {
    (x, y) = (peak.center.x.to_int_clamped(), peak.center.y.to_int_clamped())
    places[y / side * across + x / side].push(u32(place))
  }

  regions = parallel.filled_by(places.size, at => {
    (left, top) = (at % across * side, at / across * side)
    region =
      Area { left, top, right: left + side, bottom: top + side }.within(smooth.width, smooth.height)
    survey_region(
      smooth.holding(region.grown(margin)),
      smudges,
      region,
      candidates,
      places[at],
      criteria,
    )
  })

  var whole = Region {}
  whole.peaks.reserve_exact(regions.sum(region => region.peaks.size))
  for region in take regions {
    whole.peaks.append(take region.peaks)
    whole.tiles.append(take region.tiles)
  }

  whole.peaks.sort_by_int(peak => peak.place)
  whole.tiles.sort_by_int(tile => tile.number)
  whole
}

fn survey_region(
  smooth: Plane,
  smudges: Smudges,
  region: Area,
  candidates: [Circle],
  places: [u32],
  criteria: Criteria,
) -> Region {
  across = region.width().ceil_div(rims.tile)
  tiles = parallel.filled_by(across * region.height().ceil_div(rims.tile), at => {
    (left, top) = (region.left + at % across * rims.tile, region.top + at / across * rims.tile)
    survey_tile(smooth, smudges, left, top, criteria)
  })

  outlined = Circles.of(tiles.flat_map(tile => tile.rims.outlines.map(each => each.round.circle)))
  judged = parallel.map(places, place => {
    JudgedPeak { place, judgment: judge(smooth, smudges, candidates[place], outlined, criteria) }
  })

  Region { peaks: judged.into_filtered(peak => peak.judgment is not :nothing), tiles }
}

fn survey_tile(smooth: Plane, smudges: Smudges, left: Int, top: Int, criteria: Criteria) -> Tile {
  max_radius = min(criteria.max_diameter, F64(smooth.width + smooth.height))
  search = rims.Search { smooth, max_radius, min_contrast: criteria.min_contrast }
  var tile = Tile { number: (top * smooth.width.ceil_div(rims.tile) + left) / rims.tile }
  found = search.in_tile(left, top, (start, arc) => {
    if shoulder_at(smooth, start, arc, criteria) is some(shoulder) { tile.shoulders.push(shoulder) }
  })

  for rim in take found {
    if whole_rim(smooth, smudges, rim, criteria) is some(round) {
      tile.rims.outlines.push(Outline { surround: height_around(smooth, round.circle), round })
    } else {
      tile.rims.fragments.push(Rim { ..rim, crossings: [] })
    }
  }

  area = Area { left, top, right: left + rims.tile, bottom: top + rims.tile }
  tile.rims.meshed = meshed_in(smooth, smudges, area.within(smooth.width, smooth.height), criteria)
  tile
}
