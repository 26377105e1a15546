mod common;

use common::stores::lumpy;
use stet_restock::{
    demand_before_delivery, expected_lost_sales, lost_sales_if_sent, stet, Problem, Store, Tail,
};

#[test]
fn probability_beyond_the_buffer_is_reported() {
    let mut buffer = [f64::NAN; 5];
    let tail = demand_before_delivery(&lumpy(), &mut buffer).unwrap();
    assert_eq!(buffer, [0.65625, 0.0, 0.0, 0.0, 0.3125]);
    assert_eq!(tail, Tail { probability: 0.03125, lost_sales: 0.09375 });

    let tail = demand_before_delivery(&lumpy(), &mut []).unwrap();
    assert_eq!(tail, Tail { probability: 1.0, lost_sales: 1.5 });
}

#[test]
fn lost_sales_count_the_demand_beyond_the_buffer() {
    let mut buffer = [f64::NAN; 3];
    expected_lost_sales(&lumpy(), &mut buffer).unwrap();
    assert_eq!(buffer, [1.5, 1.15625, 0.8125]);
}

#[test]
fn a_refusal_says_why_and_leaves_the_buffer_alone() {
    let mut store = lumpy();
    store.daily_sales[0][2] = f64::NAN;
    let mut buffer = [7.0; 3];
    let error = expected_lost_sales(&store, &mut buffer).unwrap_err();
    assert_eq!(error.to_string(), "daily_sales[0][2] is negative or isn't finite");
    assert!(matches!(error, stet::Error::Failed(Problem::BadWeight { day: 0, units: 2 })));
    assert_eq!(buffer, [7.0; 3]);
}

#[test]
fn need_beyond_the_buffer_is_reported_with_the_early_loss() {
    let delivery = vec![0.0, 0.0, 0.5, 0.5];
    let store = Store { stock: 2, delivery, arrival: vec![0.25, 0.5, 0.25], ..lumpy() };
    let mut buffer = [f64::NAN; 3];
    let shortfall = lost_sales_if_sent(&store, &mut buffer).unwrap();
    assert_eq!(buffer, [1.484375, 1.154296875, 0.82421875]);
    assert_eq!(shortfall.early_loss, 0.53125);
    assert_eq!(shortfall.need, Tail { probability: 0.095703125, lost_sales: 0.197265625 });
}

#[test]
fn a_bad_arrival_is_named_and_leaves_the_buffer_alone() {
    let mut buffer = [7.0; 3];
    let store = Store { arrival: vec![0.5, 0.4], ..lumpy() };
    let error = lost_sales_if_sent(&store, &mut buffer).unwrap_err();
    assert_eq!(error.to_string(), "arrival adds up to 0.9, and not to 1");
    assert!(matches!(error, stet::Error::Failed(Problem::BadArrivalTotal { .. })));
    assert_eq!(buffer, [7.0; 3]);
}
