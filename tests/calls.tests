// The library's calls, each with an array of its own that starts out full of other numbers.

import ../restock { BadStore, Shortfall, allocate, lost_sales_if_sent }
import ../shelf { CaseSize, Outlook }
import ../store { Store }

// Each store's cases, and the cases that are left over.
pub fn allocated(stores: [Store], supply: u32, case_size: CaseSize = 4) -> (List<u32>, u32) {
  var cases = List.filled(stores.size, u32(99))
  plan = allocate(stores, supply, case_size, edit cases)
  (cases, plan.leftover)
}

pub fn outlooks(stores: [Store], supply: u32, case_size: CaseSize = 4) -> List<Outlook> {
  var cases = List.filled(stores.size, u32(99))
  allocate(stores, supply, case_size, edit cases).outlooks
}

// An outlook to compare with one of those.
pub fn outlook(before: F64, after: F64, early: F64, shortage: F64) -> Outlook {
  Outlook {
    lost_sales_before: before,
    lost_sales_after: after,
    early_loss: early,
    shortage_probability: shortage,
  }
}

// Why an allocation is refused, if it is. A refusal has to leave the array as it was.
pub fn refusal(stores: [Store], supply: u32 = 3) -> BadStore? {
  var cases = List.filled(stores.size, u32(7))
  _ = allocate(stores, supply, 4, edit cases) catch bad {
    expect cases == List.filled(stores.size, u32(7))
    return bad
  }

  none
}

pub fn if_sent(store: Store, size: Size) -> (List<F64>, Shortfall) {
  var lost_sales = List.filled(size, 7.0)
  shortfall = lost_sales_if_sent(store, edit lost_sales)
  (lost_sales, shortfall)
}
