mod common;

use common::stores::two_lumps;
use stet_restock::{allocate, stet, BadStore, Outlook, Problem, Store};

#[test]
fn the_emptier_store_comes_first() {
    let mut cases = [99; 2];
    let plan =
        allocate(&[Store { stock: 4, ..two_lumps() }, two_lumps()], 1, 4, &mut cases).unwrap();
    assert_eq!((cases, plan.leftover), ([0, 1], 0));
    assert_eq!(
        plan.outlooks[1],
        Outlook {
            lost_sales_before: 4.0,
            lost_sales_after: 1.0,
            early_loss: 0.0,
            shortage_probability: 0.25
        }
    );
}

#[test]
fn a_store_below_its_display_minimum_comes_first_as_far_as_its_shelf_allows() {
    // The second store can't run out, and has room for one of the two cases that would reach 14.
    let stores =
        [two_lumps(), Store { stock: 8, shelf_limit: 14, display_minimum: 14, ..two_lumps() }];
    for (supply, expected) in [(1, [0, 1]), (2, [1, 1])] {
        let mut cases = [99; 2];
        let plan = allocate(&stores, supply, 4, &mut cases).unwrap();
        assert_eq!((cases, plan.leftover), (expected, 0));
    }
}

#[test]
fn a_minimum_above_the_shelf_limit_is_named_and_nothing_is_allocated() {
    let mut cases = [99; 2];
    let stores = [two_lumps(), Store { shelf_limit: 40, display_minimum: u32::MAX, ..two_lumps() }];
    let error = allocate(&stores, 10, 4, &mut cases).unwrap_err();
    assert_eq!(
        error.to_string(),
        "store 1: display_minimum is 4294967295, which is above the shelf limit of 40"
    );
    assert_eq!(cases, [99; 2]);
}

#[test]
fn the_largest_numbers_do_not_overflow() {
    let most = u32::MAX;
    let mut cases = [99; 3];
    let stores = [(0, most), (1, most), (most, 0)].map(|(stock, shelf_limit)| Store {
        stock,
        shelf_limit,
        ..two_lumps()
    });
    let plan = allocate(&stores, most, most, &mut cases).unwrap();
    assert_eq!((cases, plan.leftover), ([1, 0, 0], most - 1));
}

#[test]
fn the_first_bad_store_is_named_and_nothing_is_allocated() {
    let mut cases = [99; 4];
    let stores = [
        two_lumps(),
        Store { delivery: vec![0.5, 0.25], ..two_lumps() },
        Store { daily_sales: vec![], ..two_lumps() },
        two_lumps(),
    ];
    let error = allocate(&stores, 3, 4, &mut cases).unwrap_err();
    assert_eq!(error.to_string(), "store 1: delivery adds up to 0.75, and not to 1");
    assert!(matches!(
        error,
        stet::Error::Failed(BadStore { store: 1, problem: Problem::BadDeliveryTotal { .. } })
    ));
    assert_eq!(cases, [99; 4]);
}

#[track_caller]
fn assert_invalid_argument(stores: &[Store], case_size: u32, length: usize) {
    let mut cases = vec![99; length];
    let result = allocate(stores, 3, case_size, &mut cases);
    let Err(stet::Error::Call(error)) = result else { panic!("not rejected: {result:?}") };
    assert_eq!(error.kind, stet::ErrorKind::InvalidArgument);
    assert_eq!(cases, vec![99; length]);
}

#[test]
fn an_empty_case_or_an_array_of_the_wrong_length_is_rejected_before_any_store() {
    for only in [two_lumps(), Store { daily_sales: vec![], ..two_lumps() }] {
        for (case_size, length) in [(0, 1), (4, 0), (4, 2)] {
            assert_invalid_argument(&[only.clone()], case_size, length);
        }
    }
}

#[test]
fn an_empty_case_is_rejected_even_with_no_stores() {
    assert_invalid_argument(&[], 0, 0);
}
