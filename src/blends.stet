// Blends of solvents: which ones are tried, and where they land on the triangle.
import ./teas { Point, Shares }

pub data Solvent { name: Text, shares: Shares }

pub type Percent = Int where 1 <= it <= 100

// `solvent` is a position in the user's list. The percentage is by volume.
pub data Part { solvent: Size, percent: Percent }

pub data Blend { parts: List<Part> } where parts.sum(part => part.percent) == 100

// Which blends to try.
pub data Plan { step: Step, max_ingredients: IngredientCount }
pub type Step = Percent where 100 % it == 0, "has to be 1, 2, 4, 5, 10, 20, 25, 50 or 100"

// The triangle is flat, so three of the solvents can reach any point that more of them can.
pub type IngredientCount = Int where 1 <= it <= 3

pub fn Blend.position(self, solvents: [Solvent]) -> Point {
  require every part in @parts { part.solvent < solvents.size }
  claim never panics
  claim is_average(result, self, solvents)

  var dispersion = 0, polar = 0, hydrogen = 0
  for index, part in @parts {
    invariant dispersion + polar + hydrogen == 10_000 * @parts[..index].sum(each => each.percent)

    shares = solvents[part.solvent].shares
    dispersion += part.percent * shares.dispersion.units
    polar += part.percent * shares.polar.units
    hydrogen += part.percent * shares.hydrogen.units
  }

  Point { dispersion, polar, hydrogen }
}

// A percentage of a number of hundredths is a number of ticks, so there's nothing to divide by.
pub spec fn is_average(point: Point, blend: Blend, solvents: [Solvent]) -> Bool {
  (every part in blend.parts { part.solvent < solvents.size })
    and point.dispersion
      == blend.parts.sum(part => part.percent * solvents[part.solvent].shares.dispersion.units)
    and point.polar
      == blend.parts.sum(part => part.percent * solvents[part.solvent].shares.polar.units)
    and point.hydrogen
      == blend.parts.sum(part => part.percent * solvents[part.solvent].shares.hydrogen.units)
}

// A blend names each of its solvents once, in the input's order, and has whole steps of each.
pub spec fn Plan.includes(self, blend: Blend, solvent_count: Size) -> Bool {
  blend.parts.size <= @max_ingredients
    and (every part in blend.parts { part.solvent < solvent_count and part.percent % @step == 0 })
    and every index in 1..blend.parts.size {
      blend.parts[index - 1].solvent < blend.parts[index].solvent
    }
}

// The order in which blends are tried, which also settles ties: by the number of solvents, then by
// which they are, then by how much there is of each.
pub spec fn precedes(a: Blend, b: Blend) -> Bool { order_key(a) < order_key(b) }

spec fn order_key(blend: Blend) -> (Int, Int, Int, Int, Int, Int) {
  match blend.parts {
    [a] => (1, a.solvent, 0, 0, 0, 0)
    [a, b] => (2, a.solvent, b.solvent, 0, a.percent, 0)
    [a, b, c] => (3, a.solvent, b.solvent, c.solvent, a.percent, b.percent)
    else => (4, 0, 0, 0, 0, 0)
  }
}

pub proof fn order_is_total(plan: Plan, solvent_count: Size, a: Blend, b: Blend) {
  require plan.includes(a, solvent_count), plan.includes(b, solvent_count)
  claim a == b or precedes(a, b) or precedes(b, a)
}

// Whether steps of 1% would reach a blend that this plan doesn't.
pub fn Plan.has_finer_blends(self, solvent_count: Size) -> Bool {
  spec finest = Plan { step: 1, max_ingredients: @max_ingredients }
  claim result == any blend: Blend {
    finest.includes(blend, solvent_count) and not @includes(blend, solvent_count)
  }

  // If there's any such blend, then 1% of the first solvent in the second is one.
  spec dilute = pair(0, 1, 1)
  prove if @max_ingredients > 1 and solvent_count >= 2 { finest.includes(dilute, solvent_count) }
  @step > 1 and @max_ingredients > 1 and solvent_count >= 2
}

pub fn Plan.first_blend(self, solvent_count: Size) -> Blend? {
  claim if result is some(first) { @includes(first, solvent_count) }
  claim every other: Blend {
    if @includes(other, solvent_count) { result is some(first) and not precedes(other, first) }
  }

  neat(0, solvent_count)
}

// The plan's next blend. Starting from the first, this reaches each of them once.
pub fn Plan.blend_after(self, blend: Blend, solvent_count: Size) -> Blend? {
  proved require @includes(blend, solvent_count)
  claim never panics
  claim if result is some(next) { @includes(next, solvent_count) and precedes(blend, next) }
  claim every other: Blend {
    if @includes(other, solvent_count) and precedes(blend, other) {
      result is some(next) and not precedes(other, next)
    }
  }

  match blend.parts {
    [a] => neat(a.solvent + 1, solvent_count) else @first_pair(0, 1, solvent_count)
    [a, b] if b.percent > @step => pair(a.solvent, a.percent + @step, b.solvent)
    [a, b] => @first_pair(a.solvent, b.solvent + 1, solvent_count)
      else @first_pair(a.solvent + 1, a.solvent + 2, solvent_count)
      else @first_triple(0, 1, 2, solvent_count)
    [a, b, c] if c.percent > @step =>
      triple(a.solvent, a.percent, b.solvent, b.percent + @step, c.solvent)
    [a, b, c] if b.percent > @step =>
      triple(a.solvent, a.percent + @step, b.solvent, @step, c.solvent)
    [a, b, c] => @first_triple(a.solvent, b.solvent, c.solvent + 1, solvent_count)
      else @first_triple(a.solvent, b.solvent + 1, b.solvent + 2, solvent_count)
      else @first_triple(a.solvent + 1, a.solvent + 2, a.solvent + 3, solvent_count)
    else => panic("a plan's blends have one to three solvents")
  }
}

fn neat(solvent: Int, solvent_count: Size) -> Blend? {
  if solvent >= solvent_count { return none }
  Blend { parts: [Part { solvent, percent: 100 }] }
}

// The first blend of these two solvents, if the plan has any.
fn Plan.first_pair(self, first: Int, second: Int, solvent_count: Size) -> Blend? {
  if second >= solvent_count or @max_ingredients < 2 or 2 * @step > 100 { return none }
  pair(first, @step, second)
}

fn Plan.first_triple(self, first: Int, second: Int, third: Int, solvent_count: Size) -> Blend? {
  if third >= solvent_count or @max_ingredients < 3 or 3 * @step > 100 { return none }
  triple(first, @step, second, @step, third)
}

// The last solvent makes up the rest.
fn pair(first: Size, percent: Percent, second: Size) -> Blend {
  Blend {
    parts: [Part { solvent: first, percent }, Part { solvent: second, percent: 100 - percent }],
  }
}

fn triple(
  first: Size,
  first_percent: Percent,
  second: Size,
  second_percent: Percent,
  third: Size,
) -> Blend {
  Blend {
    parts: [
      Part { solvent: first, percent: first_percent },
      Part { solvent: second, percent: second_percent },
      Part { solvent: third, percent: 100 - first_percent - second_percent },
    ],
  }
}

// One of a plan's blends in 16 bytes, so that millions can be kept. The percentages say how many
// of the solvents count.
pub type Packed { first: u32, second: u32, third: u32, first_percent: u8, second_percent: u8 }
  where first_percent >= 1,
    Int(first_percent) + Int(second_percent) <= 100,
    first_percent == 100 or second_percent >= 1

pub fn Blend.packed(self) -> Packed {
  require 1 <= @parts.size <= 3
  claim result.unpacked() == self

  Packed {
    first: u32(@parts[0].solvent),
    second: u32(@parts.get(1)?.solvent else 0),
    third: u32(@parts.get(2)?.solvent else 0),
    first_percent: u8(@parts[0].percent),
    second_percent: u8(@parts.get(1)?.percent else 0),
  }
}

pub fn Packed.unpacked(self) -> Blend {
  claim never panics

  if @first_percent == 100 {
    return Blend { parts: [Part { solvent: @first, percent: 100 }] }
  }

  if @first_percent + @second_percent == 100 { return pair(@first, @first_percent, @second) }
  triple(@first, @first_percent, @second, @second_percent, @third)
}
