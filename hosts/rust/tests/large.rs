//! Inputs of a whole chain's size and beyond. Pass --nocapture to see how long they take.
mod common;

use common::model::{chance_of_at_least, lost_sales, plain_demand, plain_outlook, sold_of};
use common::stores::{chain, fast_sellers, on_the_road, selling};
use std::time::Instant;
use stet_restock::{
    allocate, demand_before_delivery, expected_lost_sales, lost_sales_if_sent, stet, Outlook, Store,
};

const CASE_SIZE: u32 = 6;

#[track_caller]
fn assert_close(actual: f64, expected: f64) {
    assert!((actual - expected).abs() <= 1e-12 * expected, "{actual:e} isn't {expected:e}");
}

/// What a store's last case saves, if it was given any, and what one more would.
struct Margin {
    last: Option<f64>,
    next: f64,
}

/// Checks the lost sales of a store with no arrival list, which was sent this many units. Its
/// margin is the model's.
fn check_with_no_wait(store: &Store, outlook: &Outlook, sent: usize) -> Margin {
    let (level, step) = (store.stock as usize + sent, CASE_SIZE as usize);
    let demand = plain_demand(store);
    assert_close(outlook.lost_sales_before, lost_sales(&demand, store.stock as usize));
    assert_close(outlook.lost_sales_after, lost_sales(&demand, level));
    assert_close(outlook.shortage_probability, chance_of_at_least(&demand, level + 1));

    let mut lost = vec![0.0; level + step + 1];
    expected_lost_sales(store, &mut lost).unwrap();
    assert_close(lost[level], lost_sales(&demand, level));

    let saving = |stock| sold_of(&demand, stock, step);
    Margin { last: (sent > 0).then(|| saving(level - step)), next: saving(level) }
}

/// Checks the lost sales of a store whose cases are on the road. Its margin comes from
/// `lost_sales_if_sent`, which is checked too.
fn check_on_the_road(store: &Store, outlook: &Outlook, sent: usize) -> Margin {
    let step = CASE_SIZE as usize;
    let (after, early, shortage) = plain_outlook(store, sent);
    assert_close(outlook.lost_sales_before, lost_sales(&plain_demand(store), store.stock as usize));
    assert_close(outlook.lost_sales_after, after);
    assert_close(outlook.early_loss, early);
    assert_close(outlook.shortage_probability, shortage);

    let mut lost = vec![0.0; sent + step + 1];
    assert_close(lost_sales_if_sent(store, &mut lost).unwrap().early_loss, early);
    assert_close(lost[sent], after);

    let saving = |earlier: usize| lost[earlier] - lost[earlier + step];
    Margin { last: (sent > 0).then(|| saving(sent - step)), next: saving(sent) }
}

/// Allocates a supply that's too small to fill the shelves, and checks the rules on the answer.
fn check_allocation(stores: &[Store], supply: u32) {
    let mut cases = vec![0; stores.len()];
    let start = Instant::now();
    let plan = allocate(stores, supply, CASE_SIZE, &mut cases).unwrap();
    println!("{supply} cases among {} stores: {:.0?}", stores.len(), start.elapsed());
    assert_eq!((cases.iter().sum::<u32>(), plan.leftover), (supply, 0));

    // Cases are ranked by whether they're owed, and then by what they save.
    let (mut worst_given, mut best_refused) = ((true, f64::INFINITY), (false, 0.0));
    for ((store, &cases), outlook) in stores.iter().zip(&cases).zip(&plan.outlooks) {
        let (sent, step) = ((cases * CASE_SIZE) as usize, CASE_SIZE as usize);
        let level = store.stock as usize + sent;
        assert!(level <= store.shelf_limit as usize);

        let margin = if store.arrival.is_empty() {
            check_with_no_wait(store, outlook, sent)
        } else {
            check_on_the_road(store, outlook, sent)
        };

        let rank = |stock, saving| (stock < store.display_minimum as usize, saving);
        if let Some(given) = margin.last.map(|saving| rank(level - step, saving)) {
            if given < worst_given {
                worst_given = given;
            }
        }

        let refused = rank(level, margin.next);
        if level + step <= store.shelf_limit as usize && refused > best_refused {
            best_refused = refused;
        }
    }
    // Savings that tie are less than two billionths apart.
    best_refused.1 *= 1.0 - 2e-9;
    assert!(worst_given >= best_refused, "{worst_given:?} < {best_refused:?}");
}

#[test]
fn a_large_chain() {
    check_allocation(&chain(20_000, 25, 120), 100_000);
}

#[test]
fn a_large_chain_with_display_minimums() {
    let mut stores = chain(20_000, 25, 120);
    for (n, store) in stores.iter_mut().enumerate() {
        store.display_minimum = [0, 3, 12, 40, 120][n % 5];
    }

    // These are owed about 100,000 cases, so only the second supply covers them.
    check_allocation(&stores, 50_000);
    check_allocation(&stores, 150_000);
}

#[test]
fn a_large_chain_with_cases_on_the_road() {
    check_allocation(&on_the_road(chain(20_000, 25, 120)), 100_000);
}

#[test]
fn fast_sellers_with_no_shelf_limit() {
    check_allocation(&chain(200, 1_000, u32::MAX), 1_000_000);
}

#[test]
fn lists_padded_with_zeros_give_the_same_plan_in_little_memory() {
    let plain = chain(200, 25, u32::MAX);
    let mut padded = plain.clone();
    for store in &mut padded {
        store.delivery.resize(366, 0.0);
        for histogram in &mut store.daily_sales {
            histogram.resize(200, 0.0);
        }
    }

    // The padded input is 3 MB. Memory stands in for time here, since it's the same on any machine.
    let planned = |stores: &[Store]| {
        let mut cases = vec![0; stores.len()];
        let limits = stet::Limits::new().memory(16 << 20);
        let plan = limits.run(|| allocate(stores, 1_000, CASE_SIZE, &mut cases)).unwrap();
        (cases, plan)
    };
    assert_eq!(planned(&plain), planned(&padded));
}

#[test]
fn long_buffers_hold_the_plain_distribution() {
    for store in chain(20, 1_000, 0) {
        let demand = plain_demand(&store);
        for size in [1, 999, 1_000, 1_001, demand.len() / 2, demand.len()] {
            let mut buffer = vec![f64::NAN; size];
            let tail = demand_before_delivery(&store, &mut buffer).unwrap();
            for (&actual, &expected) in buffer.iter().zip(&demand) {
                assert_close(actual, expected);
            }
            assert_close(tail.probability, chance_of_at_least(&demand, size));
            assert_close(tail.lost_sales, lost_sales(&demand, size));
        }
    }
}

#[test]
fn years_of_days_lose_no_probability() {
    // Demand is binomial, with a mean of 1,000, so about half of it is beyond the buffer.
    let mut delivery = vec![0.0; 10_001];
    delivery[10_000] = 1.0;
    let store = Store { shelf_limit: 0, ..selling(&[9.0, 1.0], &delivery) };

    let mut buffer = vec![0.0; 1_000];
    let start = Instant::now();
    let tail = demand_before_delivery(&store, &mut buffer).unwrap();
    println!("10000 days: {:.0?}", start.elapsed());

    let within: f64 = buffer.iter().enumerate().map(|(units, p)| units as f64 * p).sum();
    let mean = within + 1_000.0 * tail.probability + tail.lost_sales;
    assert!((buffer.iter().sum::<f64>() + tail.probability - 1.0).abs() < 1e-11);
    assert!((mean - 1_000.0).abs() < 1e-8, "{mean}");
}

/// Checks that stores that are all sure to sell two cases get two each, and then still run short.
fn check_two_each(stores: &[Store], case_size: u32) {
    let mut cases = vec![0; stores.len()];
    let plan = allocate(stores, 2 * stores.len() as u32, case_size, &mut cases).unwrap();
    assert_eq!(cases, vec![2; stores.len()]);
    for outlook in &plan.outlooks {
        assert!((1.0 - 1e-11..=1.0).contains(&outlook.shortage_probability), "{outlook:?}");
    }
}

#[test]
fn a_shortage_is_shared_evenly_across_a_chain() {
    check_two_each(&fast_sellers(20_000, 8, 120), CASE_SIZE);
}

#[test]
fn huge_cases_that_are_sure_to_sell_tie() {
    check_two_each(&fast_sellers(5, 150_000, 300_003), 100_001);
}

#[test]
fn sure_cases_tie_after_years_of_days() {
    let mut stores = fast_sellers(20, 0, 120);
    for store in &mut stores {
        store.delivery.splice(0..0, vec![0.0; 10_000]);
    }
    check_two_each(&stores, CASE_SIZE);
}

#[test]
fn sure_cases_on_the_road_are_shared_evenly() {
    let mut stores = on_the_road(fast_sellers(20_000, 8, 120));
    for store in &mut stores {
        store.delivery.splice(0..0, vec![0.0; 7]);
    }
    check_two_each(&stores, CASE_SIZE);
}

#[test]
fn arrival_days_that_cannot_matter_are_not_walked_through() {
    let mut plain = on_the_road(chain(5, 1_000, u32::MAX));
    for store in &mut plain {
        store.stock = 1_000_000_000;
    }

    // With this much stock, following the demand to the end of either list would take 80 MB.
    let planned = |stores: &[Store]| {
        let limits = stet::Limits::new().memory(16 << 20);
        limits.run(|| allocate(stores, 10, CASE_SIZE, &mut [0; 5])).unwrap()
    };
    for last in [0.0, 1e-7] {
        let mut long = plain.clone();
        for store in &mut long {
            store.arrival.resize(10_000, 0.0);
            store.arrival.push(last);
        }
        assert_eq!(planned(&plain), planned(&long));
    }
}
