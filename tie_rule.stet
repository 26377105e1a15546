// When two savings count as a tie.
//
// A saving is a sum of floats, so two that are really equal can differ in their last digits. If
// those digits decided, one store would fill its shelf before an equal one got a case. So savings
// are rounded to about nine digits before they're compared:
// - One that's within 1.0753 billionths of the whole case counts as the whole case.
// - Any other is rounded to 30 significant bits. It goes up if it's more than 0.490208 of a step
//   above such a number, where a step is the gap to the next one.
// Savings that are then equal tie. The auction gives the case to the store that has had fewer, and
// then to the earlier store, so stores that tie take turns.
//
// Any rounding has edges, where the last digit still decides. Round numbers land on round edges,
// and counts of days make round savings. So neither of those two numbers is round.
// tie_rule.tests lists the savings that have to stay clear of the edges.

// A saving as it's compared with others.
pub type RoundedSaving = F64 where it >= 0.0

// How far short of the whole case a saving may be, as a part of the case, and still count as all of
// it. Savings within a billionth have to, and some are exactly a billionth short: one idle day in
// ten, nine days running. So the edge is a little further out, and isn't a round number.
const sure_margin = 1.0753e-9

// A half less 0.490208. Adding this part of a step, and then rounding to the nearest, rounds up
// from 0.490208 of a step.
//
// That fraction is 15,319 / 31,250. Like a half, it's an odd number over 2 × 5^6, which keeps a
// saving of six decimals as far from an edge as it can be. Of all such fractions, it's one that
// leaves the most room around counts of days and small fractions.
const head_start = 0.009792

// 2^23. A float has 53 significant bits, so this many floats make one step of 30 bits.
const floats_per_step = 8_388_608.0

pub fn rounded(saving: F64, case_size: u32) -> F64 {
  // Rounding alone would split the sure cases of a size that's at an edge.
  if saving >= (1.0 - sure_margin) * F64(case_size) { return F64(case_size) }

  nearest_30_bits(saving + head_start * step_at(saving))
}

// This is Veltkamp's split. Unlike a mask on the bits, it keeps the smallest floats apart, and
// above
// 0.
fn nearest_30_bits(number: F64) -> F64 {
  scaled = number * (floats_per_step + 1.0)
  scaled - (scaled - number)
}

// The gap between the numbers of 30 significant bits that are just below a saving.
fn step_at(saving: F64) -> F64 {
  claim if 0.0 <= saving <= 1e10 { 0.0 <= result <= saving * 2e-9 + 1e-52 }

  // Floats that are 2^23 times as large have that gap, and a factor of 1 - 2^-53 gives the next one
  // down. The prover can't follow `nextafter`.
  scaled = saving * floats_per_step
  scaled - scaled * 0.9999999999999999
}

// The rest is what the rule guarantees. It has its own numbers, so that it checks those above.

// Whether a case with this saving is sure to sell, or falls short of it by no more than a
// billionth. The sum for one that's exactly a billionth short can come out lower, so this allows a
// twentieth more.
pub spec fn is_sure_to_sell(saving: F64, case_size: u32) -> Bool {
  saving >= (1.0 - 1.05e-9) * F64(case_size)
}

// Cases that are sure to sell all tie.
pub proof fn sure_cases_tie(saving: F64, case_size: u32) {
  claim if is_sure_to_sell(saving, case_size) { rounded(saving, case_size) == F64(case_size) }
}

// Whether one saving is less than another by more than one part in a hundred million. No case saves
// more than it holds, whatever its sum comes to. The prover can't follow rounding below 1e-50.
pub spec fn is_clearly_less(saving: F64, other: F64, case_size: u32) -> Bool {
  saving * 1.00000001 + 1e-50 < min(other, F64(case_size))
}

// Rounding never makes a tie of savings that clearly differ, or swaps them.
pub proof fn rounding_keeps_apart(case_size: u32) {
  claim every less: F64 {
    every more: F64 {
      if less >= 0.0 and is_clearly_less(less, more, case_size) {
        rounded(less, case_size) < rounded(more, case_size)
      }
    }
  }
}
