//! What a call that's stopped partway leaves in the job's array.
mod common;

use common::stores::steady;
use std::fmt::Debug;
use stet_restock::{
    allocate, demand_before_delivery, expected_lost_sales, lost_sales_if_sent, stet, Store,
};

#[test]
fn an_allocation_that_runs_out_of_memory_leaves_the_last_plan() {
    let stores = vec![steady(); 1_000];
    let mut whole = vec![7; stores.len()];
    let plan = allocate(&stores, 500, 4, &mut whole).unwrap();

    for limit in (500..=1_000_000).step_by(500) {
        let mut cases = vec![7; stores.len()];
        match stet::Limits::new().memory(limit).run(|| allocate(&stores, 500, 4, &mut cases)) {
            Ok(limited) => assert!(limited == plan && cases == whole, "at {limit} bytes"),
            Err(error) => assert!(cases == [7; 1_000], "at {limit} bytes: {error}"),
        }
    }
}

/// Stops a call at each point where it needs more memory, by raising its limit until it succeeds.
/// Every error has to leave the array as it was, and the answer has to be the one with no limit.
#[track_caller]
fn check_all_or_nothing<Item: Clone + Debug + PartialEq, Answer: Debug + PartialEq, E: Debug>(
    before: &[Item],
    call: impl Fn(&mut [Item]) -> Result<Answer, E>,
) {
    let mut whole = before.to_vec();
    let answer = call(&mut whole).unwrap();
    for limit in (8..1 << 20).step_by(8) {
        let mut array = before.to_vec();
        match stet::Limits::new().memory(limit).run(|| call(&mut array)) {
            Ok(limited) => return assert_eq!((limited, array), (answer, whole)),
            Err(error) => assert_eq!(array, before, "at {limit} bytes: {error:?}"),
        }
    }
    panic!("it never succeeded");
}

/// Stores that need their memory at different stages of a call.
fn assorted() -> [Store; 5] {
    let lumpy =
        Store { daily_sales: vec![vec![3.0, 0.0, 0.0, 0.0, 1.0], vec![1.0; 9]], ..steady() };
    [
        steady(),
        Store { delivery: vec![1.0], shelf_limit: 0, ..steady() },
        Store { shelf_limit: 200, display_minimum: 6, ..lumpy.clone() },
        Store { stock: 3, arrival: vec![0.25, 0.5, 0.25], ..lumpy },
        Store { daily_sales: vec![vec![1.0; 100]], shelf_limit: 400, ..steady() },
    ]
}

#[test]
fn any_allocation_fills_the_whole_array_or_none_of_it() {
    let mut chains = vec![assorted().to_vec()];
    for store in assorted() {
        chains.extend([1, 3].map(|size| vec![store.clone(); size]));
    }
    chains.extend(assorted()[..2].iter().map(|store| vec![store.clone(); 70]));

    for stores in chains {
        for (supply, case_size) in [(0, 4), (50, 1)] {
            let last_plan = vec![7; stores.len()];
            check_all_or_nothing(&last_plan, |cases| allocate(&stores, supply, case_size, cases));
        }
    }
}

#[test]
fn each_call_for_one_store_fills_the_whole_array_or_none_of_it() {
    for store in assorted() {
        for before in [1, 20, 500].map(|size| vec![7.0; size]) {
            check_all_or_nothing(&before, |array| demand_before_delivery(&store, array));
            check_all_or_nothing(&before, |array| expected_lost_sales(&store, array));
            check_all_or_nothing(&before, |array| lost_sales_if_sent(&store, array));
        }
    }
}
