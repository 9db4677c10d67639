// Checks printed reports against what a conservator could work out on paper.
import server/scenarios
import ./blends { IngredientCount, Solvent, Step }
import ./command { findings, report_of }
import ./helpers {
  Cuts, SmallLimit, SmallMargin, SmallSpacing, all_recipes, at, average, float_error, hundredth,
  is_enclosed, measure_between, measure_to_outline, rounds_down_to, spacing_error, untangled,
}
import ./ladder { Limit }
import ./main { with_tool }
import ./printed { Row, read_outline, read_rows }
import ./teas { Length, Point }

// What a conservator could work out with a ruler, from the input alone.
data Paper { solvents: List<Solvent>, varnish: List<Point>, paint: List<Point>, margin: Length }

fn Paper.input(self) -> Text {
  solvents = @solvents.map(each => {
    "{each.name} {each.shares.dispersion} {each.shares.polar} {each.shares.hydrogen}\n"
  })

  varnish = @varnish.map(corner => "{corner}\n")
  paint = @paint.map(corner => "{corner}\n")
  "[solvents]\n{solvents.join("")}[varnish]\n{varnish.join("")}[paint]\n{paint.join("")}"
}

// This is none if the recipe doesn't qualify.
fn Paper.clearance(self, recipe: [Int]) -> F64? {
  point = average(recipe, @solvents)
  if not is_enclosed(point, @varnish) or is_enclosed(point, @paint) { return none }
  clearance = measure_to_outline(point, @paint)
  if clearance > F64(@margin) + float_error { clearance } else { none }
}

fn Paper.check(self, step: Step, ingredients: IngredientCount, top: Limit) {
  options = "--margin {@margin} --step {step} --ingredients {ingredients} --top {top}"
  report = report_of(options, @input())
  expect read_outline(report, "Varnish") == @varnish and read_outline(report, "Paint") == @paint

  rows = read_rows(report, :candidates)
  recipes = all_recipes(@solvents.size, step, ingredients)
  best = recipes.filter_map(recipe => @clearance(recipe)).sorted_by(clearance => -clearance)
  expect rows.size == min(best.size, top)
  expect Set.of(rows.map(row => row.recipe(@solvents))).size == rows.size
  expect report.contains("No mixture qualifies") == best.is_empty()
  if not best.is_empty() { expect not report.contains("Finer steps") }

  for index, row in rows {
    listed = row.recipe(@solvents)
    expect row.cell("Rank") == "{index + 1}" and recipes.has(listed)
    clearance = @clearance(listed) else panic("{listed} is listed, but doesn't qualify")
    expect (clearance - best[index]).abs() < float_error
    expect rounds_down_to(clearance, row.figure("Clearance"))

    point = average(listed, @solvents)
    shares = [("Disp.", point.dispersion), ("Polar", point.polar), ("Hydr.", point.hydrogen)]
    for (heading, ticks) in shares {
      expect (row.figure(heading) - F64(ticks) / 10_000.0).abs() < hundredth / 2.0 + float_error
    }
  }
}

// The generated values that make a Paper.
data Drawn { figures: [Cuts; 4], varnish: [Cuts; 3], paint: [Cuts; 2], margin: SmallMargin }

fn Drawn.paper(self) -> Paper {
  Paper {
    solvents: List.filled_by(4, n => Solvent { name: "No. {n}", shares: @figures[n].shares() }),
    varnish: untangled([at(0, 0), at(0, 70)] + @varnish.map(each => each.point())).corners,
    paint: untangled(@paint.map(each => each.point())).corners,
    margin: @margin,
  }
}

test "each printed row is true of its printed recipe, and no better one is left out" (
  drawn: Drawn,
  ingredients: IngredientCount,
  top: SmallLimit,
) with scenarios {
  paper = drawn.paper()
  with_tool(() => paper.check(20, ingredients, top))
}

test "each row of a long list is true of its recipe, between two concave regions" with scenarios {
  paper = Paper {
    solvents: [
      Solvent { name: "White spirit", shares: helpers.shares(4.07, 6.01) },
      Solvent { name: "Acetone", shares: helpers.shares(32.33, 20.99) },
      Solvent { name: "Ethanol", shares: helpers.shares(18.45, 45.51) },
    ],
    varnish: [at(5, 5), at(35, 10), at(30, 45), at(15, 18), at(10, 40)],
    paint: [at(20, 25), at(40, 15), at(28, 28), at(30, 50)],
    margin: 1.25,
  }

  with_tool(() => {
    paper.check(5, 3, 1000)
    rows = read_rows(findings("--margin 1.25 --step 5 --top 1000", paper.input()), :candidates)
    expect rows.count(row => not row.recipe(paper.solvents).has(0)) > 50
  })
}

fn Paper.verdict(self, point: Point) -> Str {
  if is_enclosed(point, @paint) { return "in paint" }
  if measure_to_outline(point, @paint) <= F64(@margin) + float_error { return "in margin" }
  if is_enclosed(point, @varnish) { "qualifies" } else { "outside varnish" }
}

fn Paper.check_patch_row(self, row: Row, recipe: [Int]) {
  point = average(recipe, @solvents)
  expect row.cell("Verdict") == @verdict(point) and row.cell("By volume") == @written(recipe)
  if is_enclosed(point, @paint) {
    expect row.cell("Clearance") == "-"
  } else {
    expect rounds_down_to(measure_to_outline(point, @paint), row.figure("Clearance"))
  }
}

fn Paper.written(self, recipe: [Int]) -> Text {
  helpers.blend_of(recipe).parts
    .map(part => "{part.percent}% {@solvents[part.solvent].name}")
    .join(" + ")
}

test "each printed patch is judged as on paper, and the printed list keeps its distance" (
  drawn: Drawn,
  choices: [Size; 3],
  spacing: SmallSpacing,
) with scenarios {
  paper = drawn.paper()
  recipes = all_recipes(4, 10, 4)
  patches = choices.map(choice => copy recipes[choice % recipes.size])
  input = paper.input() + "[patches]\n" + patches.map(patch => paper.written(patch)).join("\n")
  with_tool(() => {
    report = report_of("--margin {paper.margin} --spacing {spacing} --step 20 --top 100", input)
    patch_rows = read_rows(report, :patches)
    expect patch_rows.size == patches.size
    for index, row in patch_rows { paper.check_patch_row(row, patches[index]) }

    var places = patches.map(patch => average(patch, paper.solvents))
    reach = F64(spacing) + spacing_error
    for row in read_rows(report, :candidates) {
      listed = row.recipe(paper.solvents)
      point = average(listed, paper.solvents)
      expect paper.clearance(listed) is not none
      expect places.all(place => measure_between(place, point) > reach)
      places.push(point)
    }

    // The list isn't full, so all else that qualifies is near a patch or a row.
    for recipe in all_recipes(4, 20, 3).filter(each => paper.clearance(each) is not none) {
      expect places.any(place => measure_between(place, average(recipe, paper.solvents)) <= reach)
    }
  })
}
