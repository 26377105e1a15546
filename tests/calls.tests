// The library's calls, each with an array of its own that starts out full of other numbers.

import ../restock { allocate }
import ../shelf { CaseSize, Outlook }
import ../store { Store }

// Each store's cases, and the cases that are left over.
pub fn allocated(stores: [Store], supply: u32, case_size: CaseSize = 4) -> (List<u32>, u32) {
  var cases = List.filled(stores.size, u32(99))
  plan = allocate(stores, supply, case_size, edit cases)
  (cases, plan.leftover)
}

pub fn outlooks(stores: [Store], supply: u32, case_size: CaseSize = 4) -> List<Outlook> {
  var cases = List.filled(stores.size, u32(99))
  allocate(stores, supply, case_size, edit cases).outlooks
}
