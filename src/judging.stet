// Decides whether a mixture dissolves the varnish and stays clear of the paint.
part proofs/margin

import ./region { Region, is_clearance, is_inside, is_outside }
import ./study { Study }
import ./teas { Distance, Fraction, Length, Point }

pub type Verdict =
  | outside_varnish(clearance: Distance?)  // It's only measured if the paint was asked first.
  | in_paint
  | in_margin(clearance: Distance)
  | qualifies(clearance: Distance)

pub fn Verdict.clearance(self) -> Distance? {
  match self {
    :outside_varnish(clearance) => clearance
    :in_paint => none
    :in_margin(clearance) | :qualifies(clearance) => clearance
  }
}

// Asks the varnish first, since a blend that misses it is no use, and needn't be measured.
pub fn judge(study: Study, point: Point, margin: Length) -> Verdict {
  claim never panics
  claim (result is :outside_varnish(_)) == is_outside(point, study.varnish)
  claim (result is :in_paint) == (is_inside(point, study.varnish) and is_inside(point, study.paint))
  claim if result is :in_margin(_) { not is_beyond(point, study.paint, margin) }
  claim if result is :qualifies(clearance) {
    is_beyond(point, study.paint, margin) and is_clearance(point, study.paint, clearance)
  }

  if not study.varnish.contains(point) { return :outside_varnish(none) }
  judge_by_paint(point, study.paint, margin)
}

// Asks the paint first. A patch is on the painting already, so danger to the paint counts even
// outside the varnish.
pub fn judge_patch(study: Study, point: Point, margin: Length) -> Verdict {
  claim (result is :in_paint) == is_inside(point, study.paint)
  claim (result is :in_margin(_))
    == (is_outside(point, study.paint) and not is_beyond(point, study.paint, margin))
  claim if result is :outside_varnish(_) { is_outside(point, study.varnish) }
  claim (result is :qualifies(_)) == (judge(study, point, margin) is :qualifies(_))
  claim (result.clearance() is none) == is_inside(point, study.paint)
  claim if result.clearance() is some(clearance) { is_clearance(point, study.paint, clearance) }

  // A patch that could harm the paint is always flagged.
  claim if result is :outside_varnish(_) | :qualifies(_) { spares(point, study.paint, margin) } by {
    outline_shields(point, study.paint, margin)
  }

  match judge_by_paint(point, study.paint, margin) {
    :qualifies(clearance) if not study.varnish.contains(point) => :outside_varnish(clearance)
    verdict => verdict
  }
}

// The verdict that a point gets if it's in the varnish.
fn judge_by_paint(point: Point, paint: Region, margin: Length) -> Verdict {
  if paint.contains(point) { return :in_paint }
  clearance = paint.distance_to_outline(point)
  proof clearance_decides(point, paint, clearance, margin)
  if clearance.exceeds(Distance.of(margin)) { :qualifies(clearance) } else { :in_margin(clearance) }
}

// A ruler measures more than the margin from the point to every place on the paint's outline.
pub spec fn is_beyond(point: Point, paint: Region, margin: Length) -> Bool {
  ticks = margin.units * 100
  every index in 0..paint.corners.size {
    every place: Fraction {
      teas.ruler(point, paint.edge(index), place) > 4 * place.whole * place.whole * ticks * ticks
    }
  }
}

// No point at which the paint dissolves, on its outline or inside it, is within the margin.
pub spec fn spares(point: Point, paint: Region, margin: Length) -> Bool {
  ticks = margin.units * 100
  every other: Point {
    if is_inside(other, paint) { teas.ruler_between(point, other) > 4 * ticks * ticks }
  }
}

// How many blends got each verdict.
pub data Tally {
  outside_varnish: Int = 0,
  in_paint: Int = 0,
  in_margin: Int = 0,
  qualified: Int = 0,
}

pub fn Tally.tried(self) -> Int { @outside_varnish + @in_paint + @in_margin + @qualified }

pub fn Tally.count(edit self, verdict: Verdict) {
  match verdict {
    :outside_varnish(_) => @outside_varnish += 1
    :in_paint => @in_paint += 1
    :in_margin(_) => @in_margin += 1
    :qualifies(_) => @qualified += 1
  }
}
