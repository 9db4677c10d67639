import ./helpers { all_recipes, at, recipe_of, shares }

fn shelf() -> List<Solvent> {
  [
    Solvent { name: "White spirit", shares: shares(4, 6) },
    Solvent { name: "Ethanol", shares: shares(18, 46) },
    Solvent { name: "Odd", shares: shares(33.33, 0.01) },
  ]
}

test "a mixture sits at the volume-weighted average, with no rounding" {
  expect pair(0, 75, 1).position(shelf()) == at(7.5, 16)
  expect pair(0, 99, 2).position(shelf())
    == Point { dispersion: 897_666, polar: 42_933, hydrogen: 59_401 }
}

fn check_plan(solvent_count: Size, plan: Plan) {
  var recipes = List<List<Int>>(), sizes = List<Int>()
  var next = plan.first_blend(solvent_count)
  while next is some(blend) {
    recipes.push(recipe_of(blend, solvent_count))
    sizes.push(blend.parts.size)
    expect blend.packed().unpacked() == blend
    next = plan.blend_after(blend, solvent_count)
  }

  expect recipes.sorted() == all_recipes(solvent_count, plan.step, plan.max_ingredients).sorted()
  expect sizes.is_sorted()
}

test "every blend is tried once, and simpler ones come first" {
  check_plan(each(0..=5), Plan { step: each(10, 20, 25, 50, 100), max_ingredients: each(1, 2, 3) })
}

test "in the finer steps, every blend is tried once, and simpler ones come first" {
  check_plan(3, Plan { step: each(1, 2, 4, 5), max_ingredients: 3 })
}
