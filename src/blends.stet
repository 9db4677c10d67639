// Recipes for mixing solvents, and where they land on the triangle.
import ./teas { Point, Shares }

pub data Solvent { name: Text, shares: Shares }

pub type Percent = Int where 1 <= it <= 100

// `solvent` is a position in the user's list. The percentage is by volume.
pub data Part { solvent: Size, percent: Percent }

pub data Blend { parts: List<Part> } where parts.sum(part => part.percent) == 100

// Which blends to try.
pub data Plan { step: Step, max_ingredients: Ingredients }
pub type Step = Percent where 100 % it == 0, "has to be 1, 2, 4, 5, 10, 20, 25, 50 or 100"

// The triangle is flat, so three of the solvents can reach any point that more of them can.
pub type Ingredients = Int where 1 <= it <= 3

pub fn Blend.position(self, solvents: [Solvent]) -> Point {
  require every part in @parts { part.solvent < solvents.size }
  claim is_average(result, self, solvents)

  var dispersion = 0, polar = 0, hydrogen = 0
  for part in @parts {
    shares = solvents[part.solvent].shares
    dispersion += part.percent * shares.dispersion.units
    polar += part.percent * shares.polar.units
    hydrogen += part.percent * shares.hydrogen.units
  }

  Point { dispersion, polar, hydrogen }
}

// A percentage of a number of hundredths is a number of ticks, so there's nothing to divide by.
pub spec fn is_average(point: Point, blend: Blend, solvents: [Solvent]) -> Bool {
  (every part in blend.parts { part.solvent < solvents.size })
    and point.dispersion
      == blend.parts.sum(part => part.percent * solvents[part.solvent].shares.dispersion.units)
    and point.polar
      == blend.parts.sum(part => part.percent * solvents[part.solvent].shares.polar.units)
    and point.hydrogen
      == blend.parts.sum(part => part.percent * solvents[part.solvent].shares.hydrogen.units)
}

// Visits each blend of the plan once: the neat solvents, then the pairs, then the triples.
pub fn Plan.each_blend(self, solvent_count: Size, visit: fn(Blend)) {
  for solvent in 0..solvent_count { visit(Blend { parts: [Part { solvent, percent: 100 }] }) }
  if @max_ingredients >= 2 { each_pair(solvent_count, @step, visit) }
  if @max_ingredients >= 3 { each_triple(solvent_count, @step, visit) }
}

fn each_pair(solvent_count: Size, step: Step, visit: fn(Blend)) {
  for first in 0..solvent_count {
    for second in first + 1..solvent_count {
      for percent in step..100 by step {
        visit(Blend {
          parts: [
            Part { solvent: first, percent },
            Part { solvent: second, percent: 100 - percent },
          ],
        })
      }
    }
  }
}

fn each_triple(solvent_count: Size, step: Step, visit: fn(Blend)) {
  for first in 0..solvent_count {
    for second in first + 1..solvent_count {
      for third in second + 1..solvent_count {
        each_mix_of_three(first, second, third, step, visit)
      }
    }
  }
}

fn each_mix_of_three(first: Size, second: Size, third: Size, step: Step, visit: fn(Blend)) {
  for first_percent in step..100 by step {
    rest = 100 - first_percent
    for second_percent in step..rest by step {
      visit(Blend {
        parts: [
          Part { solvent: first, percent: first_percent },
          Part { solvent: second, percent: second_percent },
          Part { solvent: third, percent: rest - second_percent },
        ],
      })
    }
  }
}
