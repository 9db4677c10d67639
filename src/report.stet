// What the user reads.
import unicode
import ./blends { Blend, Plan, Solvent }
import ./ladder { Ladder, Study, Tally }
import ./teas { Length }

pub fn render(study: Study, margin: Length, plan: Plan, ladder: Ladder) -> Text {
  summary = summary_of(ladder.tally, margin, plan)
  if ladder.candidates.is_empty() {
    return "{summary}\nNo mixture qualifies with a safety margin of {short(margin)}.\n"
  }

  "{summary}\n{heading_of(ladder)}\n{candidate_table(study, ladder)}"
}

fn summary_of(tally: Tally, margin: Length, plan: Plan) -> Text {
  tried = tally.tried().with_noun("blend", "blends")
  solvents = plan.max_ingredients.with_noun("solvent", "solvents")
  counts = [
    (tally.outside_varnish, "outside the varnish region"),
    (tally.in_paint, "in the varnish region, but also in the paint region"),
    (tally.within_margin, "in the varnish region, but within {short(margin)} of the paint region"),
    (tally.qualified, "in the varnish region, and more than {short(margin)} from the paint region"),
  ]
  rows = counts.map(((count, meaning)) => ["", "{count}", meaning].list())
  "Tried {tried} of up to {solvents}, in steps of {plan.step}%:\n"
    + unicode.format_table(rows, [:left, :right])
}

fn heading_of(ladder: Ladder) -> Text {
  heading = "Candidates for trial patches, most clearance first"
  shown = ladder.candidates.size
  if shown == ladder.tally.qualified { return "{heading}:" }
  "{heading} ({shown} of {ladder.tally.qualified}; --top shows more):"
}

fn candidate_table(study: Study, ladder: Ladder) -> Text {
  var rows: List<List<Text>> = [["Rank", "Clearance", "Disp.", "Polar", "Hydr.", "By volume"]]
  for index, candidate in ladder.candidates {
    rows.push(
      ["{index + 1}", "{candidate.clearance.rounded_down()}"].list()
        + share_cells(candidate.point)
        + [recipe(candidate.blend, study.solvents)]
    )
  }

  unicode.format_table(rows, [:right, :right, :right, :right, :right])
}

fn share_cells(point: teas.Point) -> List<Text> {
  [point.dispersion, point.polar, point.hydrogen].map(ticks => "{teas.nearest_figure(ticks)}")
}

fn recipe(blend: Blend, solvents: [Solvent]) -> Text {
  blend.parts.map(part => "{part.percent}% {solvents[part.solvent].name}").join(" + ")
}

fn short(length: Length) -> Text { length.text().without_trailing_zeros() }
