//! The stores that the tests start from. A test sets any other field by name.
use super::random::Random;
use stet_restock::Store;

/// An empty store with a shelf limit of 12, which has the same histogram on every day.
pub fn selling(sales: &[f64], delivery: &[f64]) -> Store {
    Store::with_defaults(vec![sales.to_vec()], delivery.to_vec(), 12, 0)
}

/// Sells one unit a day, and has four days to wait.
pub fn steady() -> Store {
    selling(&[0.0, 1.0], &[0.0, 0.0, 0.0, 0.0, 1.0])
}

/// Sells 4 units on one day in four, and has one or two days to wait.
pub fn lumpy() -> Store {
    selling(&[3.0, 0.0, 0.0, 0.0, 1.0], &[0.0, 0.5, 0.5])
}

/// Demand is 0, 4 or 8 units, with probabilities of 1/4, 1/2 and 1/4.
pub fn two_lumps() -> Store {
    selling(&[1.0, 0.0, 0.0, 0.0, 1.0], &[0.0, 0.0, 1.0])
}

/// Stores with a week of lumpy histograms, whose deliveries take from 2 to 28 days.
pub fn chain(stores: usize, bins: u32, shelf_limit: u32) -> Vec<Store> {
    let mut random = Random::new();
    (0..stores)
        .map(|_| {
            let mut daily_sales = vec![vec![0.0; bins as usize]; 7];
            for histogram in &mut daily_sales {
                for _ in 0..52 {
                    let sold = if random.below(4) == 0 { random.below(bins) } else { 0 };
                    histogram[sold as usize] += 1.0;
                }
            }
            let mut delivery = vec![0.0; 29];
            for _ in 0..8 {
                delivery[2 + random.below(27) as usize] += 0.125;
            }
            Store::with_defaults(daily_sales, delivery, shelf_limit, random.below(20))
        })
        .collect()
}

/// The chain's stores, but empty, and selling `least` more units on every day.
pub fn fast_sellers(stores: usize, least: usize, shelf_limit: u32) -> Vec<Store> {
    let mut stores = chain(stores, 7, shelf_limit);
    for store in &mut stores {
        store.stock = 0;
        for histogram in &mut store.daily_sales {
            histogram.splice(0..0, vec![0.0; least]);
        }
    }
    stores
}

/// The same stores, with cases that take from one day to a week to arrive.
pub fn on_the_road(mut stores: Vec<Store>) -> Vec<Store> {
    for (n, store) in stores.iter_mut().enumerate() {
        store.arrival = vec![0.125; 8];
        store.arrival[0] = 0.0;
        store.arrival[1 + n % 7] = 0.25;
    }
    stores
}
