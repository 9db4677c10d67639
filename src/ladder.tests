import ./blends { Solvent }
import ./helpers {
  Coarse, SmallLimit, WholeMargin, WholeSpacing, all_recipes, at, average, float_error, is_enclosed,
  length_of, measure_between, measure_to_outline, outline, recipe_of, shares, spacing_error,
  untangled,
}
import ./judging { study_of }

test "a blend can qualify when neither of its solvents does" {
  study = study_of([shares(20, 48), shares(20, 0)])
  ladder = search(study, 5, Plan { step: 25, max_ingredients: 2 }, 10)
  expect ladder.candidates.map(each => (recipe_of(each.blend, 2), each.clearance.rounded_down()))
    == [([25, 75], 28), ([50, 50], 16)]
  expect ladder.tally == Tally { outside_varnish: 1, in_paint: 1, in_margin: 1, qualified: 2 }
}

test "ties go to fewer ingredients, and then to the solvent that's listed first" {
  study = study_of([shares(20, 20), shares(20, 20), shares(20, 20)])
  limit = each(1, 2, 3, 4, 6, Int.max_value())
  ladder = search(study, 5, Plan { step: 50, max_ingredients: 3 }, limit)
  in_order: List<List<Int>> = [
    [100, 0, 0],
    [0, 100, 0],
    [0, 0, 100],
    [50, 50, 0],
    [50, 0, 50],
    [0, 50, 50],
  ]
  expect ladder.candidates.map(each => recipe_of(each.blend, 3)) == in_order.first_items(limit)
}

test "a tie between ratios goes to less of the first solvent, and then of the second" {
  study = study_of([shares(20, 20), shares(20, 20), shares(20, 20)])
  limit = each(4..=15)
  ladder = search(study, 5, Plan { step: 25, max_ingredients: 3 }, limit)
  after_the_neat: List<List<Int>> = [
    [25, 75, 0],
    [50, 50, 0],
    [75, 25, 0],
    [25, 0, 75],
    [50, 0, 50],
    [75, 0, 25],
    [0, 25, 75],
    [0, 50, 50],
    [0, 75, 25],
    [25, 25, 50],
    [25, 50, 25],
    [50, 25, 25],
  ]
  expect ladder.candidates[3..].map(each => recipe_of(each.blend, 3)) == after_the_neat[..limit - 3]
}

test "the margin isn't relaxed when nothing qualifies" {
  ladder = search(study_of([shares(20, 10)]), 30, Plan { step: 10, max_ingredients: 3 }, 10)
  expect ladder == Ladder { candidates: [], tally: Tally { in_margin: 1 } }
}

test "the ladder is the best of what the paper model accepts" (
  figures: [Coarse; 4],
  varnish: [Coarse; 4],
  paint: [Coarse; 3],
  margin: WholeMargin,
  limit: SmallLimit,
) {
  study = Study {
    solvents: figures.map(each => Solvent { name: "any", shares: each.shares() }),
    varnish: untangled([at(0, 0), at(0, 70)] + varnish.map(each => each.point())),
    paint: untangled(paint.map(each => each.point())),
  }

  var clearances = List<F64>()
  recipes = all_recipes(4, 20, 3)
  for recipe in recipes {
    point = average(recipe, study.solvents)
    clearance = measure_to_outline(point, study.paint.corners)
    is_safe = not is_enclosed(point, study.paint.corners) and clearance > F64(margin) + float_error
    if is_safe and is_enclosed(point, study.varnish.corners) { clearances.push(clearance) }
  }

  clearances.sort_by(clearance => -clearance)
  ladder = search(study, teas.Figure(margin), Plan { step: 20, max_ingredients: 3 }, limit)
  expect ladder.tally.tried() == recipes.size and ladder.tally.qualified == clearances.size
  expect ladder.candidates.size == min(clearances.size, limit)
  for rank, candidate in ladder.candidates {
    expect candidate.point == average(recipe_of(candidate.blend, 4), study.solvents)
    expect (length_of(candidate.clearance) - clearances[rank]).abs() < float_error
  }
}

// The order that NOTES.md gives for ties.
fn tie_key(recipe: [Int]) -> (Int, List<Int>, List<Int>) {
  var used = List<Int>()
  for solvent, percent in recipe {
    if percent > 0 { used.push(solvent) }
  }

  (used.size, used, recipe.filter(percent => percent > 0))
}

// Goes through the recipes in order, and lists each one unless it's near a patch or one
// that's listed.
fn spaced_out(
  ranked: [(List<Int>, Distance)],
  study: Study,
  spacing: Length,
) -> List<(List<Int>, Distance)> {
  var places =
    study.patches.map(patch => average(recipe_of(patch, study.solvents.size), study.solvents))
  var listed = List<(List<Int>, Distance)>()
  for entry in ranked {
    point = average(entry.0, study.solvents)
    if places.all(place => measure_between(place, point) > F64(spacing) + spacing_error) {
      places.push(point)
      listed.push(entry)
    }
  }

  listed
}

// A plain search, which keeps every recipe and sorts once. It trusts `judge`.
fn check_against_plain_search(
  study: Study,
  margin: Length,
  plan: Plan,
  limit: Limit,
  spacing: Length? = none,
) {
  count = study.solvents.size
  verdicts = all_recipes(count, plan.step, plan.max_ingredients)
    .sorted_by(recipe => tie_key(recipe))
    .map(recipe => (recipe, judge(study, average(recipe, study.solvents), margin)))
  var best = List<(List<Int>, Distance)>()
  for (recipe, verdict) in verdicts {
    if verdict is :qualifies(clearance) { best.push((recipe, clearance)) }
  }

  best.sort_with((a, b) => a.1.exceeds(b.1))
  is_plain = spacing is none and study.patches.is_empty()
  listed = if is_plain { copy best } else { spaced_out(best, study, spacing else 0) }
  ladder = search(study, margin, plan, limit, spacing)
  expect ladder.candidates.map(each => (recipe_of(each.blend, count), each.clearance))
    == listed.first_items(limit)
  expect ladder.has_more == (listed.size > limit)
  expect ladder.tally == Tally {
    outside_varnish: verdicts.count(each => each.1 is :outside_varnish(_)),
    in_paint: verdicts.count(each => each.1 is :in_paint),
    in_margin: verdicts.count(each => each.1 is :in_margin(_)),
    qualified: best.size,
  }
}

type SmallShelf = List<Coarse> where it.size <= 5
type CoarseStep = blends.Step where it >= 10

test "the ladder is the top of a plain search's, ties and counts included" (
  figures: SmallShelf,
  paint: [Coarse; 3],
  margin: WholeMargin,
  step: CoarseStep,
  max_ingredients: blends.IngredientCount,
  limit: SmallLimit,
  spacing: WholeSpacing,
) {
  study = Study {
    solvents: figures.map(each => Solvent { name: "any", shares: each.shares() }),
    varnish: outline([(0, 0), (90, 0), (0, 90)]),
    paint: untangled(paint.map(each => each.point())),
  }

  plan = Plan { step, max_ingredients }
  check_against_plain_search(study, teas.Figure(margin), plan, limit)
  check_against_plain_search(study, teas.Figure(margin), plan, limit, teas.Figure(spacing))
}

// Clearances here fall on a few lines, so hundreds of blends tie across each trimming of the list.
test "in the finer steps, the ladder is the top of a plain search's" {
  study = study_of([shares(20, 48), shares(20, 0), shares(20, 24)])
  check_against_plain_search(study, 5, Plan { step: each(1, 2, 4, 5), max_ingredients: 3 }, 60)
}

// Many of these blends differ in clearance by less than the hundredth that's shown.
test "a spaced ladder matches a plain search's, where clearances tie or nearly do" {
  study = study_of([shares(12, 20), shares(28, each(12, 12.03)), shares(20, each(16, 16.02, 30))])
  plan = Plan { step: 2, max_ingredients: 3 }
  check_against_plain_search(study, 5, plan, 60, each(0, 0.16, 4))
}

test "a blend at exactly the spacing is left out, and keeps no other out" {
  hydrogens: List<teas.Share> = [10, 15, 15.01, 20.01, 25]
  study = study_of(hydrogens.map(hydrogen => shares(20, hydrogen)))
  limit = each(2, 3, Int.max_value())
  ladder = search(study, 5, Plan { step: 100, max_ingredients: 1 }, limit, 5)
  expect ladder.candidates.map(each => each.blend.parts[0].solvent) == [0, 2, 4].first_items(limit)
  expect ladder.has_more == (limit == 2) and ladder.tally == Tally { qualified: 5 }
}

test "a spaced list may have a clearance of nearly a whole side" {
  study = Study {
    solvents: [Solvent { name: "any", shares: shares(0, 0) }],
    varnish: outline([(0, 0), (50, 0), (0, 50)]),
    paint: outline([(100, 0), (99.99, 0), (99.99, 0.01)]),
  }

  ladder = search(study, 0, Plan { step: 100, max_ingredients: 1 }, 1, 100)
  expect ladder.candidates.map(each => each.clearance.rounded_down()) == [99.99]
}

type FewPatches = List<Size> where 1 <= it.size <= 4

// Some of these patches are among the blends that are tried, and some have all four solvents.
test "patches keep their neighbors off the list, as in a plain search" (
  figures: [Coarse; 4],
  paint: [Coarse; 3],
  choices: FewPatches,
  margin: WholeMargin,
  spacing: WholeSpacing?,
  limit: SmallLimit,
) {
  recipes = all_recipes(4, 10, 4)
  study = Study {
    solvents: figures.map(each => Solvent { name: "any", shares: each.shares() }),
    varnish: outline([(0, 0), (90, 0), (0, 90)]),
    paint: untangled(paint.map(each => each.point())),
    patches: choices.map(choice => helpers.blend_of(recipes[choice % recipes.size])),
  }

  plan = Plan { step: 10, max_ingredients: 3 }
  check_against_plain_search(
    study,
    teas.Figure(margin),
    plan,
    limit,
    spacing.map(n => teas.Figure(n)),
  )
}

test "a patch keeps its neighbors off the list even if it doesn't qualify" {
  (patched, neighbor) = each((9, 14), (36, 31), (40, 34))
  figures = [patched, neighbor].map(hydrogen => shares(20, teas.Figure(hydrogen)))
  study = Study { ..study_of(figures), patches: [helpers.blend_of([100, 0])] }
  plan = Plan { step: 100, max_ingredients: 1 }
  expect search(study, 5, plan, 10, 6).candidates.is_empty()
  expect search(study, 5, plan, 10, 4.99).candidates.size == 1
}
