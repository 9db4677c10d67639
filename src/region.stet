// The part of the triangle in which a material dissolves.
part proofs/inside

import ./teas { Distance, Edge, Fraction, Point }

// A polygon, which includes its outline. It may be concave, and may go either way round.
pub type Region { pub readonly corners: List<Point> } where corners.size >= 3

// An outline that meets itself usually has its corners out of order, and would leave out part of
// what the user meant.
pub type Fault = too_few_corners | meets_itself(Edge, Edge)

// A corner may repeat the one before it, and the last may repeat the first.
pub fn Region.new(take corners: List<Point>) -> Region {
  corners.dedup()
  if corners.size > 1 and corners.last() == corners.first() { _ = corners.pop() }
  if corners.size < 3 { fail Fault.too_few_corners }

  region = Region { corners }
  count = region.corners.size
  for index in 0..count {
    edge = region.edge(index)
    next = region.edge((index + 1) % count)
    if doubles_back(edge, next) { fail Fault.meets_itself(edge, next) }
    for later in index + 2..count {
      is_neighbor = index == 0 and later == count - 1
      other = region.edge(later)
      if not is_neighbor and meet(edge, other) { fail Fault.meets_itself(edge, other) }
    }
  }

  region
}

// The edge that starts at this corner. The last one closes the outline.
pub fn Region.edge(self, index: Int) -> Edge {
  require 0 <= index < @corners.size
  claim result == Edge { start: @corners[index], end: @corners[(index + 1) % @corners.size] }

  next = if index + 1 == @corners.size { 0 } else { index + 1 }
  Edge { start: @corners[index], end: @corners[next] }
}

// It looks along one ray, and any other would give the same answer.
pub fn Region.contains(self, point: Point) -> Bool {
  claim is_inside(point, self) == result
  claim is_outside(point, self) == not result

  var is_odd = false
  for index in 0..@corners.size {
    invariant every done in 0..index { not is_on_edge(point, @edge(done)) }
    invariant is_odd == (level_crossings(point, self, index) % 2 == 1)

    edge = @edge(index)
    if lies_on(point, edge) { return true }
    if crosses_ray(edge, point) { is_odd = not is_odd }
  }

  proof every_ray_agrees(point, self)
  is_odd
}

// The point is on the outline, or else every ray from it crosses the outline an odd number of
// times.
pub spec fn is_inside(point: Point, region: Region) -> Bool {
  is_on_outline(point, region)
    or every heading: Heading { crossings(point, heading, region) % 2 == 1 }
}

pub spec fn is_outside(point: Point, region: Region) -> Bool {
  not is_on_outline(point, region)
    and every heading: Heading { crossings(point, heading, region) % 2 == 0 }
}

spec fn is_on_outline(point: Point, region: Region) -> Bool {
  any index in 0..region.corners.size { is_on_edge(point, region.edge(index)) }
}

spec fn is_on_edge(point: Point, edge: Edge) -> Bool {
  any place: Fraction { is_at(point, edge, place) }
}

spec fn is_at(point: Point, edge: Edge, place: Fraction) -> Bool {
  place.whole * (point.polar - edge.start.polar) == place.part * (edge.end.polar - edge.start.polar)
    and place.whole * (point.hydrogen - edge.start.hydrogen)
      == place.part * (edge.end.hydrogen - edge.start.hydrogen)
}

// Which way a ray runs, as the change in two of the shares.
data Heading { polar: Int, hydrogen: Int } where polar != 0 or hydrogen != 0

spec fn crossings(point: Point, heading: Heading, region: Region) -> Int {
  range_list(0, region.corners.size).count(index => crosses(point, heading, region.edge(index)))
}

// The edge's ends are on opposite sides of the ray's line, and it passes that line ahead of the
// point. A corner on the line counts as being to its right.
spec fn crosses(point: Point, heading: Heading, edge: Edge) -> Bool {
  start_left = left_of(point, heading, edge.start)
  end_left = left_of(point, heading, edge.end)
  passes_at = end_left.abs() * ahead_of(point, heading, edge.start)
    + start_left.abs() * ahead_of(point, heading, edge.end)
  (start_left > 0) != (end_left > 0) and passes_at > 0
}

spec fn left_of(point: Point, heading: Heading, corner: Point) -> Int {
  heading.polar * (corner.hydrogen - point.hydrogen)
    - heading.hydrogen * (corner.polar - point.polar)
}

spec fn ahead_of(point: Point, heading: Heading, corner: Point) -> Int {
  heading.polar * (corner.polar - point.polar)
    + heading.hydrogen * (corner.hydrogen - point.hydrogen)
}

pub fn Region.distance_to_outline(self, point: Point) -> Distance {
  claim is_clearance(point, self, result)

  var nearest = @edge(0).distance_to(point)
  for index in 1..@corners.size {
    invariant every done in 0..index { teas.is_no_nearer(point, @edge(done), nearest) }
    invariant any done in 0..index { teas.is_nearest(point, @edge(done), nearest) }

    distance = @edge(index).distance_to(point)
    if nearest.exceeds(distance) {
      prove every done in 0..index { teas.is_no_nearer(point, @edge(done), distance) } by {
        teas.shorter_is_no_nearer(point, @edge(done), nearest, distance)
      }

      nearest = distance
    } else {
      proof teas.shorter_is_no_nearer(point, @edge(index), distance, nearest)
    }
  }

  nearest
}

// No place on the outline is nearer to the point than `distance`, and one is just that far.
pub spec fn is_clearance(point: Point, region: Region, distance: Distance) -> Bool {
  (every index in 0..region.corners.size { teas.is_no_nearer(point, region.edge(index), distance) })
    and any index in 0..region.corners.size { teas.is_nearest(point, region.edge(index), distance) }
}

// The ray keeps the point's hydrogen share, and runs toward more polar. A corner that's level with
// it counts as below it, so that a ray through a corner crosses only one of its edges, or both or
// neither if it just touches.
fn crosses_ray(edge: Edge, point: Point) -> Bool {
  starts_above = edge.start.hydrogen > point.hydrogen
  ends_above = edge.end.hydrogen > point.hydrogen
  starts_above != ends_above and (edge.turn(point) > 0) == ends_above
}

fn lies_on(point: Point, edge: Edge) -> Bool {
  claim result == is_on_edge(point, edge)

  proof on_edge_means(point, edge)
  edge.turn(point) == 0
    and is_between(point.polar, edge.start.polar, edge.end.polar)
    and is_between(point.hydrogen, edge.start.hydrogen, edge.end.hydrogen)
}

fn is_between(value: Int, a: Int, b: Int) -> Bool { min(a, b) <= value <= max(a, b) }

fn doubles_back(edge: Edge, next: Edge) -> Bool {
  lies_on(next.end, edge) or lies_on(edge.start, next)
}

fn meet(a: Edge, b: Edge) -> Bool {
  (straddles(a, b) and straddles(b, a)) or has_end_on(a, b) or has_end_on(b, a)
}

fn straddles(edge: Edge, line: Edge) -> Bool {
  line.turn(edge.start).sign() * line.turn(edge.end).sign() < 0
}

fn has_end_on(edge: Edge, other: Edge) -> Bool {
  lies_on(edge.start, other) or lies_on(edge.end, other)
}
