//! What a call that's stopped partway leaves in the job's array.
use stet_restock::{allocate, stet, Store};

/// Sells one unit a day, and has four days to wait.
fn steady() -> Store {
    Store::with_defaults(vec![vec![0.0, 1.0]], vec![0.0, 0.0, 0.0, 0.0, 1.0], 12, 0)
}

#[test]
fn an_allocation_that_runs_out_of_memory_leaves_the_last_plan() {
    let stores = vec![steady(); 1_000];
    let mut whole = vec![7; stores.len()];
    let plan = allocate(&stores, 500, 4, &mut whole).unwrap();

    for limit in (500..=1_000_000).step_by(500) {
        let mut cases = vec![7; stores.len()];
        match stet::Limits::new().memory(limit).run(|| allocate(&stores, 500, 4, &mut cases)) {
            Ok(limited) => assert!(limited == plan && cases == whole, "at {limit} bytes"),
            Err(error) => assert!(cases == [7; 1_000], "at {limit} bytes: {error}"),
        }
    }
}
