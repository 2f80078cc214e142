// Counts one picture, and makes its answers.
import cli
import io
import printf
import ./canvas { Canvas }
import ./census { Census }
import ./concentration { Concentration, Request }
import ./detect
import ./file_names { name_of }
import ./grid { Grid }
import ./marks
import ./options { Options }
import ./picture { Picture }
import ./pool { Share }
import ./sheet { Sheet }
import ./sizes { Unit }
import ./verdicts { Verdict }

// One picture's answers, ready to be saved. `summary` is a line that sums them up, and `share` is
// what the picture adds to the pool, if it has a concentration.
pub type Answers {
  pub readonly marked: Canvas,
  pub readonly cell_list: Text,
  pub readonly sheet: Text,
  pub readonly summary: Text,
  pub readonly share: Share?,
}

// Why a picture has no answers.
pub type Setback = unreadable(io.Error) | refused(picture.Problem) | unfit(concentration.Refusal)

fn concentration_of(
  options: Options,
  file: cli.File,
  counted: Census,
  layout: Grid,
  given: [Verdict],
) -> Concentration? fails Setback {
  // It's given exactly with --depth, and for the squares that were asked for.
  claim if succeeds { (result is none) == (options.depth is none) }
  claim if options.depth is none { succeeds }
  claim if succeeds and result is some(sum) {
    last concentration.of(counted, layout) returned latest and sum == latest
  }

  claim before concentration.of(_, _, request) { request.named == options.squares }
  claim before concentration.of(_, _, request) { request.sample == options.sample() }

  // It has all of the verdicts that name this picture, and no others.
  claim before concentration.of(_, _, request) {
    last name_of(file) returned name
      and last verdicts.about(given, name) returned own
      and request.verdicts == own
  }

  request = Request {
    sample: try options.sample(),
    named: options.squares,
    verdicts: verdicts.about(given, name_of(file)),
  }

  concentration.of(counted, layout, request) catch refusal { fail Setback.unfit(refusal) }
}

pub fn count(options: Options, file: cli.File, take source: Picture, given: [Verdict]) -> Answers
    fails Setback {
  // All three answers show one census, of the spots that were found in this picture, on one grid.
  claim detect.find.calls.size == 1 and census.of.calls.size == 1
  claim before detect.find(searched, criteria) {
    searched == source and identical(criteria, options.criteria())
  }

  claim before census.of(spots) {
    last detect.find returned findings and spots == findings.spots
  }

  claim before marks.draw(_, counted, _, squares) {
    last census.of returned latest and counted == latest and squares == options.grid_over(source)
  }

  claim before Sheet.text(shown) {
    last census.of returned latest
      and shown.census == latest
      and shown.grid == options.grid_over(source)
  }

  claim before Sheet.cells_csv(shown) {
    last census.of returned latest
      and shown.census == latest
      and shown.grid == options.grid_over(source)
  }

  // The sheet states the criteria that were used, and it and the list have the unit that was asked
  // for.
  claim before Sheet.text(shown) {
    identical(shown.criteria, options.criteria())
      and (shown.unit is :pixels) == (options.scale is none)
  }

  claim before Sheet.cells_csv(listed) { (listed.unit is :pixels) == (options.scale is none) }

  // The sheet and the printed line give one concentration, from that census and that grid. Only
  // that can refuse a picture here.
  claim before concentration_of(asked, named, counted, layout, passed) {
    identical(asked, options)
      and named == file
      and passed == given
      and last census.of returned latest
      and counted == latest
      and layout == options.grid_over(source)
  }

  claim before Sheet.text(shown) {
    last concentration_of returned latest and shown.concentration == latest
  }

  claim if succeeds and last concentration_of returned some(sum) {
    result.summary.ends_with("; {sum.wording()}")
  }

  claim if fails { concentration_of failed _ }

  // Its share of the pool is from that concentration too.
  claim if succeeds {
    last concentration_of returned latest and match latest {
      some(sum) => result.share == pool.share_of(sum)
      none => result.share is none
    }
  }

  claim if succeeds { last marks.draw returned marked and result.marked == marked }
  claim if succeeds { last Sheet.text returned text and result.sheet == text }
  claim if succeeds {
    last Sheet.cells_csv returned csv and result.cell_list == csv
  }

  findings = detect.find(source, options.criteria())
  counted = census.of(findings.spots)
  answers = Sheet {
    name: printf.replace_control_chars(name_of(file)),
    census: counted,
    grid: options.grid_over(source),
    unit: if options.scale is some(scale) { Unit.microns(scale) } else { Unit.pixels },
    criteria: options.criteria(),
    concentration: concentration_of(options, file, counted, options.grid_over(source), given),
  }

  cells = counted.cells.size.with_noun("cell", "cells")
  clumps = counted.clumps.size.with_noun("clump", "clumps")
  ending = if answers.concentration is some(sum) { "; {sum.wording()}" } else { "" }
  Answers {
    marked: marks.draw(take source, counted, findings.scratches, answers.grid),
    cell_list: answers.cells_csv(),
    sheet: answers.text(),
    summary: "{answers.name}: {cells} counted, {clumps} set aside{ending}",
    share: answers.concentration.map(pool.share_of),
  }
}
