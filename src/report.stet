// What the user reads.
import unicode
import ./blends { Blend, Plan, Solvent }
import ./judging { Tally, Verdict, judge_patch }
import ./ladder { Candidate, Ladder }
import ./names { as_printed }
import ./pipette { Batch }
import ./plot { Plot, Shade }
import ./recipes
import ./region { Region }
import ./study { Study }
import ./teas { Length }

const solvent_symbols = "ABCDEFGHIJKLMNOPQRSTUVWYZ"  // X would look like the paint's shading.
const patch_symbols = solvent_symbols.lower_ascii()
const rank_symbols = "123456789"

// The report's sections, in order, with an empty line between them.
pub fn render(
  study: Study,
  margin: Length,
  plan: Plan,
  ladder: Ladder,
  batch: Batch? = none,
) -> Text {
  plot = marked_plot(study, margin, ladder.candidates)
  var sections = List<Text>()
  sections.push(plot.draw())
  sections.push(shade_key())
  sections.push(solvent_table(study.solvents, plot))
  sections.push(outlines_of(study))
  if not study.patches.is_empty() { sections.push(patch_table(study, margin, plot)) }
  sections.push(summary_of(ladder.tally, margin, plan))
  if ladder.candidates.is_empty() {
    sections.push(why_empty(ladder, margin) + suggestion(plan, study.solvents.size))
  } else {
    sections.push(candidate_table(study, ladder, plot))
    if batch is some(size) {
      sections.push(amount_table(ladder.candidates, study.solvents, size))
    }
  }

  sections.join("\n")
}

// A cell keeps its first mark, so it shows its best candidate, or else its first patch, or else its
// first solvent.
fn marked_plot(study: Study, margin: Length, candidates: [Candidate]) -> Plot {
  var plot = Plot(study, margin)
  for index, candidate in candidates {
    plot.mark(candidate.point, Char(rank_symbols.get(index) else '*'))
  }

  for index, patch in study.patches {
    plot.mark(patch.position(study.solvents), Char(patch_symbols.get(index) else '@'))
  }

  for index, solvent in study.solvents {
    plot.mark(solvent.shares.point(), Char(solvent_symbols.get(index) else '@'))
  }

  plot
}

fn shade_key() -> Text {
  Shade.all.map(shade => "{shade.symbol} {shade.meaning}").join("   ") + "\n"
}

fn solvent_table(solvents: [Solvent], plot: Plot) -> Text {
  var rows: List<List<Text>> = [["Mark", "Disp.", "Polar", "Hydr.", "Solvent"]]
  for solvent in solvents {
    point = solvent.shares.point()
    mark = plot.shown_at(point)
    rows.push(["{mark}"].list() + share_cells(point) + [as_printed(solvent.name)])
  }

  unicode.format_table(rows, [:right; 4])
}

// A file that has lost a corner may still be valid, and corners can't be counted on the plot.
fn outlines_of(study: Study) -> Text {
  outline_line("Varnish", study.varnish) + outline_line("Paint", study.paint)
}

fn outline_line(material: Str, region: Region) -> Text {
  count = region.corners.size.with_noun("corner", "corners")
  corners = region.corners.map(corner => "({corner})").join(" ")
  "{material} outline, {count}: {corners}\n"
}

fn patch_table(study: Study, margin: Length, plot: Plot) -> Text {
  var rows: List<List<Text>> = [
    ["Mark", "Clearance", "Disp.", "Polar", "Hydr.", "Verdict", "By volume"],
  ]
  for patch in study.patches {
    point = patch.position(study.solvents)
    mark = plot.shown_at(point)
    verdict = judge_patch(study, point, margin)
    clearance = verdict.clearance().map(distance => "{distance.rounded_down()}") else "-"
    rows.push(
      ["{mark}", clearance].list()
        + share_cells(point)
        + [Text(wording_of(verdict)), recipes.write(patch, study.solvents)]
    )
  }

  format_with_recipes("Patches already made:", rows, [:right; 5])
}

table wording_of(verdict: Verdict) -> Str {
  :in_paint           => "in paint"
  :in_margin(_)       => "in margin"
  :outside_varnish(_) => "outside varnish"
  :qualifies(_)       => "qualifies"
}

fn summary_of(tally: Tally, margin: Length, plan: Plan) -> Text {
  tried = tally.tried().with_noun("blend", "blends")
  solvents = plan.max_ingredients.with_noun("solvent", "solvents")
  counts = [
    (tally.outside_varnish, "outside the varnish region"),
    (tally.in_paint, "in the varnish region, but also in the paint region"),
    (tally.in_margin, "in the varnish region, but within {short(margin)} of the paint region"),
    (tally.qualified, "in the varnish region, and more than {short(margin)} from the paint region"),
  ]
  rows = counts.map(((count, meaning)) => ["", count.with_commas(), meaning].list())
  "Tried {tried} of up to {solvents}, in steps of {plan.step}%:\n"
    + unicode.format_table(rows, [:left, :right])
}

fn why_empty(ladder: Ladder, margin: Length) -> Text {
  if ladder.tally.qualified > 0 and ladder.spacing is some(spacing) {
    return "No new mixture: all that qualify are within {short(spacing)} of a patch.\n"
  }

  "No mixture qualifies with a safety margin of {short(margin)}.\n"
}

// Someone who took an empty list as final would lower the margin, and put the paint at risk.
fn suggestion(plan: Plan, solvent_count: Size) -> Str {
  if plan.has_finer_blends(solvent_count) {
    "Finer steps may find one: try --step 1.\n"
  } else {
    ""
  }
}

fn heading_of(ladder: Ladder) -> Text {
  apart = if ladder.spacing is some(spacing) { "more than {short(spacing)} apart, " } else { "" }
  heading = "Candidates for trial patches, {apart}most clearance first"
  shown = ladder.candidates.size
  if shown == ladder.tally.qualified { return "{heading}:" }
  hint = if ladder.has_more { "; --top shows more" } else { "" }
  "{heading} ({shown.with_commas()} of {ladder.tally.qualified.with_commas()}{hint}):"
}

fn candidate_table(study: Study, ladder: Ladder, plot: Plot) -> Text {
  var rows: List<List<Text>> = [
    ["Rank", "Mark", "Clearance", "Disp.", "Polar", "Hydr.", "By volume"],
  ]
  for index, candidate in ladder.candidates {
    mark = plot.shown_at(candidate.point)
    rows.push(
      ["{index + 1}", "{mark}", "{candidate.clearance.rounded_down()}"].list()
        + share_cells(candidate.point)
        + [recipes.write(candidate.blend, study.solvents)]
    )
  }

  format_with_recipes(heading_of(ladder), rows, [:right; 6])
}

fn amount_table(candidates: [Candidate], solvents: [Solvent], batch: Batch) -> Text {
  listed = candidates.map(candidate => copy candidate.blend)
  suggested = pipette.smallest_batch(listed, batch)
  var rows: List<List<Text>> = [["Rank", "Measure out"]]
  for index, blend in listed {
    instruction = match pipette.measure(blend, batch) {
      some(portions) => recipes.write_amounts(portions, solvents)
      none => "Can't be measured exactly: try --batch {suggested}."
    }

    rows.push(["{index + 1}", instruction])
  }

  format_with_recipes("To mix {batch} ml of each:", rows, [:right])
}

// Formats a table whose rows end in recipes, under its title. `format_table` would drop their
// left-to-right marks, so it's given a placeholder for each.
fn format_with_recipes(
  title: Str,
  take rows: List<List<Text>>,
  alignments: [unicode.Align],
) -> Text {
  placeholder = "?"
  var last_cells = List<Text>()
  for edit row in rows {
    last_cells.push(replace(edit row[row.size - 1], placeholder))
  }

  aligned = unicode.format_table(rows, alignments)
  var formatted = "{title}\n"
  formatted.reserve(aligned.size + last_cells.sum(cell => cell.size))
  for index, line in aligned.lines() {
    formatted.add("{line.trim_suffix(placeholder)}{last_cells[index]}\n")
  }

  formatted
}

fn share_cells(point: teas.Point) -> List<Text> {
  [point.dispersion, point.polar, point.hydrogen].map(ticks => "{teas.nearest_figure(ticks)}")
}

fn short(length: Length) -> Text { length.text().without_trailing_zeros() }
