// Lemmas for the claims of `allocate`.

part of restock

// If some store has less than it's owed, and none has more, then they have less in all.
proof fn shortfall_adds_up(stores: [Store], cases: [u32], case_size: CaseSize) {
  require cases.size == stores.size

  spec owed = stores.sum(store => cases_owed(store, case_size))

  claim if every n in 0..stores.size { cases[n] <= cases_owed(stores[n], case_size) } {
    cases.sum() <= owed and every n in 0..stores.size {
      if cases[n] < cases_owed(stores[n], case_size) { cases.sum() < owed }
    }
  }

  if stores.size > 0 {
    shortfall_adds_up(stores[..stores.size - 1], cases[..cases.size - 1], case_size)
  }
}
