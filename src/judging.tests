import ./blends { Solvent }
import ./helpers { at, outline }
import ./teas { Shares }

// The paint's nearest edge is at right angles to the triangle's base, and its ends are far away.
// So a point at (20, 40 - n) has a clearance of exactly n.
pub fn study_of(figures: [Shares]) -> Study {
  Study {
    solvents: figures.map(each => Solvent { name: "any", shares: each }),
    varnish: outline([(10, 10), (30, 10), (30, 50), (10, 50)]),
    paint: outline([(0, 50), (40, 30), (40, 60), (0, 90)]),
  }
}

test "a mixture has to be in the varnish, and clear of the paint by more than the margin" {
  study = study_of([])
  expect judge(study, at(20, 9.99), 3) == :outside_varnish(none)
  expect judge(study, at(20, 10), 3) is :qualifies(_)
  expect judge(study, at(20, 36.99), 3) is :qualifies(_)
  expect judge(study, at(20, 37), 3) is :in_margin(_)
  expect judge(study, at(20, 49), 3) == :in_paint
}

test "with no margin, the paint's outline is still refused" {
  expect judge(study_of([]), at(20, 40), 0) == :in_paint
  expect judge(study_of([]), at(20, 39.99), 0) is :qualifies(_)
}

test "a patch that endangers the paint is flagged, even outside the varnish" {
  study = study_of([])
  expect judge_patch(study, at(20, each(40, 49, 60)), 3) == :in_paint
  expect judge_patch(study, each(at(20, 37), at(20, 39.99), at(4, 45)), 3) is :in_margin(_)
  expect judge_patch(study, each(at(20, 9.99), at(4, 44.99)), 3) is :outside_varnish(_)
  expect judge_patch(study, at(20, each(10, 36.99)), 3) is :qualifies(_)
}

test "a patch's verdict has its clearance, unless it's in the paint" {
  verdicts = [at(20, 40), at(20, 37), at(20, 10), at(20, 5)].map(
    point => judge_patch(study_of([]), point, 3)
  )
  expect verdicts.map(verdict => verdict.clearance()?.rounded_down()) == [none, 3, 30, 35]
}
