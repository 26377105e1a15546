import random
import ./shelf { CaseSize }

test "a sure case is rounded to the whole case, at any size" (drawn: CaseSize) {
  // The odd sizes above 2^30 are halfway between two numbers of 30 bits.
  case_size = each(drawn, 1, 6, 1_000_000_005, (1 << 30) + 1, (1 << 31) + 2, u32.max_value())
  error = each(-1.05e-9, -1e-9, -9e-10, -1e-12, -2e-16, 0.0, 3e-16, 1e-12, 1e-6)
  expect rounded(F64(case_size) * (1.0 + error), case_size) == F64(case_size)
}

test "a saving that isn't sure is rounded to 30 bits, and up from 0.490208 of a step" (seed: u64) {
  var rng = random.new(seed)
  for exponent in -1073..=31 {
    saving = (0.5 + rng.float() / 2.0).ldexp(exponent)

    // Both are counted in units of the saving's 30th bit.
    shift = 30 - saving.frexp().1
    units = rounded(saving, u32.max_value()).ldexp(shift)
    exact = saving.ldexp(shift)
    past_edge = exact - exact.floor() - 0.490208

    // The one float that's nearest to the edge may go either way.
    if past_edge.abs() <= (saving.nextafter(F64.infinity()) - saving).ldexp(shift) / 2.0 {
      expect units == exact.floor() or units == exact.ceil()
    } else {
      expect units == if past_edge > 0.0 { exact.ceil() } else { exact.floor() }
    }
  }
}

// An offer would panic if rounding made a later case look better than an earlier one.
test "rounding keeps savings in order, on both sides of a whole case" (case_size: CaseSize) {
  savings = List.filled_by(400, step => F64(case_size) * (1.0 + F64(step - 300) * 2e-11))
  expect savings.map(saving => rounded(saving, case_size)).is_sorted()
}

// Whether every store with this saving ties, if each one's sum is off by no more than this part.
fn always_ties(saving: F64, error: F64, case_size: CaseSize) -> Bool {
  rounded(saving * (1.0 - error), case_size) == rounded(saving * (1.0 + error), case_size)
}

test "no saving from a history of days is at an edge of the rounding" {
  case_size = CaseSize(each(1, 3, 5, 9, 15, 25))  // Doubling a case doubles the edges too.
  for days in List.filled_by(99, n => n + 2) + [182, 364, 365] {
    for idle in 1..days {
      // The store sells out on its first day that isn't idle.
      var sells = 0.0, sells_today = F64(days - idle) / F64(days)
      for _ in 1..=28 {
        sells += sells_today
        sells_today *= F64(idle) / F64(days)
        expect always_ties(sells * F64(case_size), 5e-15, case_size)
      }
    }
  }
}

test "no whole number of millionths is at an edge of the rounding" {
  case_size = CaseSize(each(1, 3, 1000))
  for millionths in 1..1_000_000 {
    expect always_ties(F64(millionths * case_size) / 1e6, 2e-14, case_size)
  }
}

test "no fraction of up to 1,000 parts is at an edge of the rounding, even if it's halved or doubled" {
  scale = each(F64(0.5).powi(40), 1.0, 1024.0)
  for parts in 1..=1000 {
    for some_parts in 1..=parts {
      expect always_ties(scale * F64(some_parts) / F64(parts), 5e-15, 1024)
    }
  }
}

test "no number of up to 40 bits is at an edge of the rounding" (seed: u64) {
  var rng = random.new(seed)
  for bits in 1..=40 {
    expect always_ties(F64(1 + rng.below(1 << bits)).ldexp(-bits), 2e-14, 1)
  }
}
