// The choices that an allocation made, for the claims of `allocate`. None of this is in the built
// library.
//
// A choice is a pair of cases: any one that was placed, and the next one for any store that still
// has room.

import ./shelf { CaseSize, fits, is_below_minimum, rounded_saving_at, saving_at }
import ./store { Store }
import ./tie_rule { is_sure_to_sell }

pub spec data Choices { stores: List<Store>, cases: List<u32>, case_size: CaseSize }

pub spec fn Choices.new(stores: [Store], cases: [u32], case_size: CaseSize) -> Choices {
  Choices { stores, cases, case_size }
}

// One more case for `stores[store]`, which has room for it after the `given` that came before.
pub spec data Case {
  store: Int,
  given: Int,
  is_owed: Bool,
  is_sure_to_sell: Bool,
  saving: F64,
  rounded_saving: F64,
}

// Whether something holds of every choice. It's given the placed case, and then the next one.
pub spec fn Choices.all(self, holds: fn(Case, Case) -> Bool) -> Bool {
  every from in 0..@stores.size {
    every to in 0..@stores.size {
      every given in 0..Int(@cases[from]) {
        if fits(@stores[to], @cases[to] + 1, @case_size) {
          holds(@case_at(from, given), @case_at(to, @cases[to]))
        }
      }
    }
  }
}

// Whether it holds of every choice in which both cases are owed, or neither is.
pub spec fn Choices.all_owed_alike(self, holds: fn(Case, Case) -> Bool) -> Bool {
  @all((placed, next) => placed.is_owed != next.is_owed or holds(placed, next))
}

spec fn Choices.case_at(self, store: Int, given: Int) -> Case {
  saving = saving_at(@stores[store], given, @case_size)
  Case {
    store,
    given,
    is_owed: is_below_minimum(@stores[store], given, @case_size),
    is_sure_to_sell: is_sure_to_sell(saving, @case_size),
    saving,
    rounded_saving: rounded_saving_at(@stores[store], given, @case_size),
  }
}

// Whether a case's store had fewer than another's, or had as many and is the earlier store.
pub spec fn Case.has_turn_before(self, other: Case) -> Bool {
  @given < other.given or (@given == other.given and @store < other.store)
}
