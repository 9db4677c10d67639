// Why the side that each corner is on settles whether two edges have a point in common.
part of region

spec fn is_across(edge: Edge, line: Edge) -> Bool {
  (line.turn(edge.start) < 0 and line.turn(edge.end) > 0)
    or (line.turn(edge.start) > 0 and line.turn(edge.end) < 0)
}

spec fn cross_or_touch(a: Edge, b: Edge) -> Bool {
  (is_across(a, b) and is_across(b, a))
    or is_on_edge(a.start, b)
    or is_on_edge(a.end, b)
    or is_on_edge(b.start, a)
    or is_on_edge(b.end, a)
}

proof fn meeting_means(a: Edge, b: Edge) {
  claim are_apart(a, b) == not cross_or_touch(a, b)

  prove every on_a: Fraction {
    every on_b: Fraction {
      if coincide(a, on_a, b, on_b) { cross_or_touch(a, b) }
    }
  } by {
    common_point_shows(a, on_a, b, on_b)
  }

  if is_across(a, b) and is_across(b, a) { crossing_is_common(a, b) }
  ends_are_common(a, b)
  ends_are_common(b, a)
}

proof fn crossing_is_common(a: Edge, b: Edge) {
  require b.turn(a.start).sign() != b.turn(a.end).sign()
  require a.turn(b.start).sign() != a.turn(b.end).sign()
  claim not are_apart(a, b)

  spec whole = (b.turn(a.start) - b.turn(a.end)).abs()
  spec on_a = Fraction { part: b.turn(a.start).abs(), whole }
  spec on_b = Fraction { part: a.turn(b.start).abs(), whole }

  // Those places on the two edges have the same polar share.
  prove share_at(a.start.polar, a.end.polar, on_a) == share_at(b.start.polar, b.end.polar, on_b)

  // The same goes for the other share that fixes a point.
  prove share_at(a.start.hydrogen, a.end.hydrogen, on_a)
    == share_at(b.start.hydrogen, b.end.hydrogen, on_b)

  // Each edge meets the other's line where the turns of its ends balance.
  prove coincide(a, on_a, b, on_b)
}

proof fn ends_are_common(a: Edge, b: Edge) {
  claim if is_on_edge(a.start, b) or is_on_edge(a.end, b) {
    not are_apart(a, b) and not are_apart(b, a)
  }

  prove every place: Fraction {
    if is_at(a.start, b, place) or is_at(a.end, b, place) {
      not are_apart(a, b) and not are_apart(b, a)
    }
  } by {
    ends_coincide(a, b, place)
  }
}

proof fn ends_coincide(a: Edge, b: Edge, place: Fraction) {
  spec start = Fraction { part: 0, whole: 1 }
  spec end = Fraction { part: 1, whole: 1 }
  claim if is_at(a.start, b, place) {
    coincide(a, start, b, place) and coincide(b, place, a, start)
  }

  claim if is_at(a.end, b, place) { coincide(a, end, b, place) and coincide(b, place, a, end) }
}

// A common point is on b's line, so it balances the turns of a's ends about that line.
proof fn turns_balance(a: Edge, on_a: Fraction, b: Edge, on_b: Fraction) {
  require coincide(a, on_a, b, on_b)
  claim share_at(b.turn(a.start), b.turn(a.end), on_a) == 0
}

proof fn balance_means(first: Int, second: Int, place: Fraction) {
  require share_at(first, second, place) == 0
  claim (first < 0 and second > 0)
    or (first > 0 and second < 0)
    or (first == 0 and second == 0)
    or (first == 0 and place.part == 0)
    or (second == 0 and place.part == place.whole)
}

proof fn end_is_on_other(a: Edge, on_a: Fraction, b: Edge, on_b: Fraction) {
  require coincide(a, on_a, b, on_b)
  claim if on_a.part == 0 { is_at(a.start, b, on_b) }
  claim if on_a.part == on_a.whole { is_at(a.end, b, on_b) }
}

proof fn ranges_overlap(a: Int, b: Int, on_ab: Fraction, c: Int, d: Int, on_cd: Fraction) {
  require on_cd.whole * share_at(a, b, on_ab) == on_ab.whole * share_at(c, d, on_cd)
  claim min(a, b) <= max(c, d)

  prove share_at(a, b, on_ab) >= min(a, b) * on_ab.whole
}

// On an edge's line, one share is enough to place a point, unless the edge doesn't change it.
proof fn on_line_means(point: Point, edge: Edge) {
  require edge.turn(point) == 0
  claim if edge.start.polar != edge.end.polar
      and is_between(point.polar, edge.start.polar, edge.end.polar) {
    is_on_edge(point, edge)
  }

  claim if edge.start.polar == edge.end.polar and edge.start.hydrogen != edge.end.hydrogen {
    point.polar == edge.start.polar
  }

  if edge.start.polar != edge.end.polar
      and is_between(point.polar, edge.start.polar, edge.end.polar) {
    prove is_at(point, edge, place_of(point, edge))
  }
}

proof fn common_point_shows(a: Edge, on_a: Fraction, b: Edge, on_b: Fraction) {
  require coincide(a, on_a, b, on_b)
  claim cross_or_touch(a, b)

  turns_balance(b, on_b, a, on_a)
  balance_means(b.turn(a.start), b.turn(a.end), on_a)
  balance_means(a.turn(b.start), a.turn(b.end), on_b)
  end_is_on_other(a, on_a, b, on_b)
  end_is_on_other(b, on_b, a, on_a)
  if b.turn(a.start) == 0 and b.turn(a.end) == 0 and a.turn(b.start) == 0 and a.turn(b.end) == 0 {
    in_line_touch(a, on_a, b, on_b)
  }
}

proof fn in_line_touch(a: Edge, on_a: Fraction, b: Edge, on_b: Fraction) {
  require coincide(a, on_a, b, on_b)
  require b.turn(a.start) == 0, b.turn(a.end) == 0, a.turn(b.start) == 0, a.turn(b.end) == 0
  claim is_on_edge(a.start, b)
    or is_on_edge(a.end, b)
    or is_on_edge(b.start, a)
    or is_on_edge(b.end, a)

  ranges_overlap(a.start.polar, a.end.polar, on_a, b.start.polar, b.end.polar, on_b)
  ranges_overlap(b.start.polar, b.end.polar, on_b, a.start.polar, a.end.polar, on_a)
  ranges_overlap(a.start.hydrogen, a.end.hydrogen, on_a, b.start.hydrogen, b.end.hydrogen, on_b)
  ranges_overlap(b.start.hydrogen, b.end.hydrogen, on_b, a.start.hydrogen, a.end.hydrogen, on_a)
  on_line_means(a.end, b)
  on_line_means(b.start, a)
  on_edge_means(a.start, b)
}

proof fn joining_means(edge: Edge, next: Edge) {
  require edge.end == next.start
  claim only_join(edge, next) == not (is_on_edge(next.end, edge) or is_on_edge(edge.start, next))

  prove every place: Fraction {
    if is_at(next.end, edge, place) or is_at(edge.start, next, place) { not only_join(edge, next) }
  } by {
    ends_coincide(edge, next, place)
  }

  prove every on_edge: Fraction {
    every on_next: Fraction {
      if coincide(edge, on_edge, next, on_next)
          and (on_edge.part < on_edge.whole or on_next.part > 0) {
        is_on_edge(next.end, edge) or is_on_edge(edge.start, next)
      }
    }
  } by {
    second_point_shows(edge, on_edge, next, on_next)
  }
}

// Seen from the joint, the two far ends are then in the same direction.
proof fn second_point_shows(edge: Edge, on_edge: Fraction, next: Edge, on_next: Fraction) {
  spec back = (on_edge.whole - on_edge.part) * on_next.whole
  spec forward = on_next.part * on_edge.whole
  spec joint = edge.end

  require edge.end == next.start, coincide(edge, on_edge, next, on_next)
  require on_edge.part < on_edge.whole or on_next.part > 0

  claim is_on_edge(next.end, edge) or is_on_edge(edge.start, next)

  if back <= forward {
    scaled_is_on_edge(joint, next.end, edge.start, back, forward)
  } else {
    scaled_is_on_edge(joint, edge.start, next.end, forward, back)
  }

  on_edge_means(next.end, edge)
}

proof fn scaled_is_on_edge(joint: Point, near: Point, far: Point, part: Int, whole: Int) {
  require 0 <= part <= whole, whole > 0
  require whole * (near.polar - joint.polar) == part * (far.polar - joint.polar)
  require whole * (near.hydrogen - joint.hydrogen) == part * (far.hydrogen - joint.hydrogen)
  claim Edge { start: joint, end: far }.turn(near) == 0
  claim Edge { start: far, end: joint }.turn(near) == 0
  claim is_in_box(near, Edge { start: joint, end: far })

  scaled_is_between(near.polar - joint.polar, far.polar - joint.polar, part, whole)
}

proof fn scaled_is_between(near: Int, far: Int, part: Int, whole: Int) {
  require 0 <= part <= whole, whole > 0, whole * near == part * far
  claim min(0, far) <= near <= max(0, far)
}
