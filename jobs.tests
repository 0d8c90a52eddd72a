// Draws the small random jobs that model.tests runs. A seed and a mix always give the same job.

import random

import ./saw_setup { Saw }
import ./wood { Defects, Grade, Part, Slice }

// What a job has, besides an order and three boards.
pub data Mix {
  // An end trim, margins and a longest waste.
  has_settings: Bool = false,
  has_put_backs: Bool = false,
  // How many lines are added that are alike to another, or nearly so.
  twins: Size = 0,
}

pub type Call = push(Slice) | finish | put_back(Int)
pub data Job { saw: Saw, order: List<Part>, calls: List<Call> }

pub fn random_job(seed: u64, mix: Mix) -> Job {
  var rng = random.new(seed)
  (saw, longest_part) = random_saw(edit rng, mix)
  order = random_order(edit rng, mix, saw, longest_part)

  var calls = List<Call>()
  for _ in 0..3 {
    rarity = 5 + rng.below(60)
    for _ in 0..rng.below(35) {
      calls.append(random_put_backs(edit rng, mix, order.size))
      calls.push(:push(random_slice(edit rng, saw, rarity)))
    }

    calls.append(random_put_backs(edit rng, mix, order.size))
    calls.push(:finish)
  }

  Job { saw, order, calls }
}

// Returns a saw, and a length of part that it's sure to allow.
fn random_saw(edit rng: random.Rng, mix: Mix) -> (Saw, Int) {
  blade_width = 1 + rng.below(3)

  // A long one brings several chops.
  longest_slice = 1 + rng.below(if mix.has_settings { 8 } else { 4 })
  longest_part = 2 + rng.below(14)
  spare = rng.below(3) * rng.below(10)
  end_trim = random_setting(edit rng, mix, 7)
  saw = Saw {
    blade_width,
    longest_slice,
    distance: longest_part + blade_width + max(blade_width, end_trim) + longest_slice + spare,
    end_trim,
    longest_waste: random_setting(edit rng, mix, 12),
  }

  (saw, longest_part)
}

fn random_order(edit rng: random.Rng, mix: Mix, saw: Saw, longest_part: Int) -> List<Part> {
  var order = List<Part>()
  for _ in 0..1 + rng.below(4) {
    part = random_part(edit rng, longest_part)
    longest_margin = saw.distance - saw.longest_slice - saw.blade_width - part.length
    order.push(Part { ..part, margin: random_setting(edit rng, mix, min(longest_margin, 12)) })
  }

  for _ in 0..mix.twins {
    twin = random_twin(edit rng, order[rng.below(order.size)])
    order.insert(rng.below(order.size + 1), twin)
  }

  order
}

fn random_part(edit rng: random.Rng, longest: Int) -> Part {
  Part {
    length: 1 + rng.below(longest),
    width: 1 + rng.below(3),
    grade: Grade.all[rng.below(3)],
    value: 1 + rng.below(20),
    quantity: if rng.below(5) == 0 { 99 } else { rng.below(5) },
  }
}

// Returns another job's line for the same part, or now and then for one that's only nearly the
// same.
fn random_twin(edit rng: random.Rng, part: Part) -> Part {
  twin = Part { ..part, quantity: rng.below(4) }
  match rng.below(15) {
    0 => Part { ..twin, length: max(part.length - 1, 1) }
    1 => Part { ..twin, width: 1 + rng.below(3) }
    2 => Part { ..twin, grade: Grade.all[rng.below(3)] }
    3 => Part { ..twin, value: part.value + 1 }
    4 => Part { ..twin, margin: part.margin / 2 }
    else => twin
  }
}

fn random_slice(edit rng: random.Rng, saw: Saw, rarity: Int) -> Slice {
  Slice {
    length: 1 + rng.below(saw.longest_slice),
    width: if rng.below(rarity) == 0 { rng.below(3) } else { 3 + rng.below(3) },
    defects: Defects {
      stain: rng.below(rarity) == 0,
      small_knot: rng.below(rarity) == 0,
      large_knot: rng.below(rarity) == 0,
      split: rng.below(2 * rarity) == 0,
      rot: rng.below(2 * rarity) == 0,
    },
  }
}

// Even in a job that has settings, each is sometimes off.
fn random_setting(edit rng: random.Rng, mix: Mix, most: Int) -> Int {
  if mix.has_settings and rng.below(3) > 0 { 1 + rng.below(most) } else { 0 }
}

// Returns the put-backs between two other calls. There are usually none, and some are for lines
// that aren't in the order.
fn random_put_backs(edit rng: random.Rng, mix: Mix, lines: Int) -> List<Call> {
  if not mix.has_put_backs or rng.below(8) > 0 { return [] }
  List.filled_by(1 + rng.below(3), _ => Call.put_back(rng.below(lines + 2) - 1))
}
