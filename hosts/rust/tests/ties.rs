//! Stores where a case saves exactly the same, though their sums round differently.
mod common;

use common::random::Random;
use common::stores::selling;
use stet_restock::{allocate, Store};

/// Takes each history, number of idle days, wait of up to four weeks and case size, and checks that
/// six stores that sell out on every other day get one each of six cases.
fn check_even_shares(histories: &[u32], case_sizes: &[u32]) {
    let mut random = Random::new();

    let mut uneven = vec![];
    for (days, idle) in histories.iter().flat_map(|&days| (1..days).map(move |idle| (days, idle))) {
        for &case_size in case_sizes {
            let shelf_limit = 2 * case_size;
            let mut stores = [(); 6].map(|_| {
                let mut history = vec![0.0; shelf_limit as usize + 5];
                history[0] = idle as f64;
                for _ in idle..days {
                    history[(shelf_limit + random.below(5)) as usize] += 1.0;
                }
                Store { shelf_limit, ..selling(&history, &[1.0]) }
            });

            for wait in 1..=28 {
                for store in &mut stores {
                    store.delivery.insert(0, 0.0);
                }
                let mut cases = [0; 6];
                allocate(&stores, 6, case_size, &mut cases).unwrap();
                if cases != [1; 6] {
                    uneven.push((days, idle, wait, case_size));
                }
            }
        }
    }
    assert!(uneven.is_empty(), "{} mixes, such as {:?}", uneven.len(), uneven[0]);
}

#[test]
fn common_histories_share_evenly() {
    check_even_shares(&[7, 10, 14, 20, 28, 30, 52, 56], &[1, 3, 4, 5, 6, 10, 12, 24]);
}

#[test]
fn histories_of_up_to_100_days_and_of_a_whole_year_share_evenly() {
    check_even_shares(&(2..=100).chain([365]).collect::<Vec<_>>(), &[4, 6, 10]);
}
