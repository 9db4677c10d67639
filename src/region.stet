// The part of the triangle in which a material dissolves.
part proofs/inside, proofs/tangles, proofs/paths

import ./teas { Distance, Edge, Fraction, Point }

// A polygon, which includes its outline. It may be concave, and may go either way round.
pub type Region { pub readonly corners: List<Point> } where corners.size >= 3
  claim is_untangled(@corners)

// An outline that meets itself usually has its corners out of order, and would leave out part of
// what the user meant.
pub type Fault = too_few_corners | meets_itself(Edge, Edge)

// A corner may repeat the one before it, and the last may repeat the first.
pub fn Region.new(corners: [Point]) -> Region {
  claim if without_repeats(corners) returns kept {
    if kept.size >= 3 and is_untangled(kept) { succeeds and result.corners == kept } else { fails }
  }

  distinct = without_repeats(corners)
  if distinct.size < 3 { fail Fault.too_few_corners }
  if find_tangle(distinct) is some((a, b)) { fail Fault.meets_itself(a, b) }
  Region { corners: distinct }
}

fn without_repeats(corners: [Point]) -> List<Point> {
  var kept = copy corners
  kept.dedup()
  if kept.size > 1 and kept.last() == kept.first() { _ = kept.pop() }
  kept
}

fn find_tangle(corners: [Point]) -> (Edge, Edge)? {
  require corners.size >= 3
  claim (result is none) == is_untangled(corners)

  count = corners.size
  for index in 0..count {
    invariant every done in 0..index { is_clear_of_later(corners, done) }

    edge = edge_from(corners, index)
    next = edge_from(corners, (index + 1) % count)
    if doubles_back(edge, next) { return (edge, next) }
    for later in index + 2..count {
      invariant every done in index + 2..later {
        (index == 0 and done == count - 1) or are_apart(edge, side_of(corners, done))
      }

      is_neighbor = index == 0 and later == count - 1
      other = edge_from(corners, later)
      if not is_neighbor and meet(edge, other) { return (edge, other) }
    }
  }

  none
}

// No two edges have a point in common, apart from the corner that joins one to the next.
spec fn is_untangled(corners: [Point]) -> Bool {
  every index in 0..corners.size { is_clear_of_later(corners, index) }
}

spec fn is_clear_of_later(corners: [Point], index: Int) -> Bool {
  if not 0 <= index < corners.size { return false }
  edge = side_of(corners, index)
  only_join(edge, side_of(corners, (index + 1) % corners.size))
    and every later in index + 2..corners.size {
      (index == 0 and later == corners.size - 1) or are_apart(edge, side_of(corners, later))
    }
}

spec fn side_of(corners: [Point], index: Int) -> Edge {
  require 0 <= index < corners.size

  Edge { start: corners[index], end: corners[(index + 1) % corners.size] }
}

spec fn are_apart(a: Edge, b: Edge) -> Bool {
  every on_a: Fraction {
    every on_b: Fraction { not coincide(a, on_a, b, on_b) }
  }
}

spec fn only_join(edge: Edge, next: Edge) -> Bool {
  every on_edge: Fraction {
    every on_next: Fraction {
      if coincide(edge, on_edge, next, on_next) {
        on_edge.part == on_edge.whole and on_next.part == 0
      }
    }
  }
}

// A place along one edge is the same point as a place along another.
spec fn coincide(a: Edge, on_a: Fraction, b: Edge, on_b: Fraction) -> Bool {
  on_b.whole * share_at(a.start.polar, a.end.polar, on_a)
      == on_a.whole * share_at(b.start.polar, b.end.polar, on_b)
    and on_b.whole * share_at(a.start.hydrogen, a.end.hydrogen, on_a)
      == on_a.whole * share_at(b.start.hydrogen, b.end.hydrogen, on_b)
}

// The share at a place along an edge, times `place.whole`.
spec fn share_at(at_start: Int, at_end: Int, place: Fraction) -> Int {
  (place.whole - place.part) * at_start + place.part * at_end
}

// The edge that starts at this corner. The last one closes the outline.
pub fn Region.edge(self, index: Int) -> Edge {
  require 0 <= index < @corners.size
  claim result == Edge { start: @corners[index], end: @corners[(index + 1) % @corners.size] }

  edge_from(@corners, index)
}

fn edge_from(corners: [Point], index: Int) -> Edge {
  require 0 <= index < corners.size
  claim result == side_of(corners, index)

  next = if index + 1 == corners.size { 0 } else { index + 1 }
  Edge { start: corners[index], end: corners[next] }
}

// It looks along one ray, and any other would give the same answer.
pub fn Region.contains(self, point: Point) -> Bool {
  claim is_inside(point, self) == result
  claim is_outside(point, self) == not result

  var is_odd = false
  for index in 0..@corners.size {
    invariant is_odd == (level_crossings(point, self, index) % 2 == 1)

    edge = @edge(index)
    if lies_on(point, edge) { return true }
    if crosses_ray(edge, point) { is_odd = not is_odd }
  }

  proof every_ray_agrees(point, self)
  is_odd
}

// The point is on the outline, or else every ray from it crosses the outline an odd number of
// times.
pub spec fn is_inside(point: Point, region: Region) -> Bool {
  is_on_outline(point, region)
    or every heading: Heading { crossings(point, heading, region) % 2 == 1 }
}

pub spec fn is_outside(point: Point, region: Region) -> Bool {
  not is_on_outline(point, region)
    and every heading: Heading { crossings(point, heading, region) % 2 == 0 }
}

spec fn is_on_outline(point: Point, region: Region) -> Bool {
  any index in 0..region.corners.size { is_on_edge(point, region.edge(index)) }
}

spec fn is_on_edge(point: Point, edge: Edge) -> Bool {
  any place: Fraction { is_at(point, edge, place) }
}

spec fn is_at(point: Point, edge: Edge, place: Fraction) -> Bool {
  place.whole * (point.polar - edge.start.polar) == place.part * (edge.end.polar - edge.start.polar)
    and place.whole * (point.hydrogen - edge.start.hydrogen)
      == place.part * (edge.end.hydrogen - edge.start.hydrogen)
}

// Which way a ray runs, as the change in two of the shares.
data Heading { polar: Int, hydrogen: Int } where polar != 0 or hydrogen != 0

spec fn crossings(point: Point, heading: Heading, region: Region) -> Int {
  range_list(0, region.corners.size).count(index => crosses(point, heading, region.edge(index)))
}

// The edge's ends are on opposite sides of the ray's line, and it passes that line ahead of the
// point. A corner on the line counts as being to its right.
spec fn crosses(point: Point, heading: Heading, edge: Edge) -> Bool {
  start_left = left_of(point, heading, edge.start)
  end_left = left_of(point, heading, edge.end)
  passes_at = end_left.abs() * ahead_of(point, heading, edge.start)
    + start_left.abs() * ahead_of(point, heading, edge.end)
  (start_left > 0) != (end_left > 0) and passes_at > 0
}

spec fn left_of(point: Point, heading: Heading, corner: Point) -> Int {
  heading.polar * (corner.hydrogen - point.hydrogen)
    - heading.hydrogen * (corner.polar - point.polar)
}

spec fn ahead_of(point: Point, heading: Heading, corner: Point) -> Int {
  heading.polar * (corner.polar - point.polar)
    + heading.hydrogen * (corner.hydrogen - point.hydrogen)
}

pub fn Region.distance_to_outline(self, point: Point) -> Distance {
  claim is_clearance(point, self, result)

  var nearest = @edge(0).distance_to(point)
  for index in 1..@corners.size {
    invariant every done in 0..index { teas.is_no_nearer(point, @edge(done), nearest) }
    invariant any done in 0..index { teas.is_nearest(point, @edge(done), nearest) }

    distance = @edge(index).distance_to(point)
    if nearest.exceeds(distance) {
      prove every done in 0..index { teas.is_no_nearer(point, @edge(done), distance) } by {
        teas.shorter_is_no_nearer(point, @edge(done), nearest, distance)
      }

      nearest = distance
    } else {
      proof teas.shorter_is_no_nearer(point, @edge(index), distance, nearest)
    }
  }

  nearest
}

// No place on the outline is nearer to the point than `distance`, and one is just that far.
pub spec fn is_clearance(point: Point, region: Region, distance: Distance) -> Bool {
  (every index in 0..region.corners.size { teas.is_no_nearer(point, region.edge(index), distance) })
    and any index in 0..region.corners.size { teas.is_nearest(point, region.edge(index), distance) }
}

// The ray keeps the point's hydrogen share, and runs toward more polar. A corner that's level with
// it counts as below it, so that a ray through a corner crosses only one of its edges, or both or
// neither if it just touches.
fn crosses_ray(edge: Edge, point: Point) -> Bool {
  starts_above = edge.start.hydrogen > point.hydrogen
  ends_above = edge.end.hydrogen > point.hydrogen
  starts_above != ends_above and (edge.turn(point) > 0) == ends_above
}

fn lies_on(point: Point, edge: Edge) -> Bool {
  claim result == is_on_edge(point, edge)

  proof on_edge_means(point, edge)
  edge.turn(point) == 0
    and is_between(point.polar, edge.start.polar, edge.end.polar)
    and is_between(point.hydrogen, edge.start.hydrogen, edge.end.hydrogen)
}

fn is_between(value: Int, a: Int, b: Int) -> Bool { min(a, b) <= value <= max(a, b) }

fn doubles_back(edge: Edge, next: Edge) -> Bool {
  require edge.end == next.start
  claim result == not only_join(edge, next)

  proof joining_means(edge, next)
  lies_on(next.end, edge) or lies_on(edge.start, next)
}

fn meet(a: Edge, b: Edge) -> Bool {
  claim result == not are_apart(a, b)

  proof meeting_means(a, b)
  (straddles(a, b) and straddles(b, a)) or has_end_on(a, b) or has_end_on(b, a)
}

fn straddles(edge: Edge, line: Edge) -> Bool {
  line.turn(edge.start).sign() * line.turn(edge.end).sign() < 0
}

fn has_end_on(edge: Edge, other: Edge) -> Bool {
  lies_on(edge.start, other) or lies_on(edge.end, other)
}
