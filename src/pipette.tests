import ./helpers { all_recipes, blend_of }

// The amounts, for a recipe that has a percentage for each solvent.
fn amounts(recipe: [Int], batch: Batch) -> Text? {
  portions = try measure(blend_of(recipe), batch)
  portions.map(portion => "{portion.amount}").join(" ")
}

test "each solvent gets its percentage of the batch" {
  expect measure(blend_of([80, 0, 20]), 5)
    == [Portion { solvent: 0, amount: 4.0 }, Portion { solvent: 2, amount: 1.0 }]
  expect amounts([70, 10, 20], 5) == "3.5 0.5 1.0"
  expect amounts([1, 1, 98], 10) == "0.1 0.1 9.8"
  expect amounts([100], 1) == "1.0"
  expect amounts([100], 500) == "500.0"
}

test "an amount between two marks isn't rounded" {
  expect amounts([85, 15], 5) is none
  expect amounts([20, 15, 65], 1) is none
  expect amounts([1, 99], 1) is none
  expect amounts([1, 99], 499) is none
}

test "steps of 10% suit any batch, and a multiple of 10 ml suits any step" {
  (step, batch) = each((10, 1), (10, 7), (10, 499), (1, 10), (1, 500))
  expect all_recipes(3, step, 3).all(recipe => measure(blend_of(recipe), batch) is not none)
}

test "the smallest batch that will do has to suit every blend" {
  (quarters, fiftieths) = (blend_of([75, 25]), blend_of([98, 2]))
  expect smallest_batch([quarters], 3) == 4 and smallest_batch([quarters], 4) == 4
  expect smallest_batch([fiftieths], 3) == 5
  expect smallest_batch([quarters, fiftieths], 3) == 10
  expect smallest_batch([quarters, fiftieths], 491) == 500
  expect smallest_batch([], 3) == 3
}
