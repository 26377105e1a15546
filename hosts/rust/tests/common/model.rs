//! Slow, plain models, which use none of the library's code.
use stet_restock::Store;

/// The probability of each demand before the delivery, worked out a day at a time without the
/// library, and with no buffer to overflow.
pub fn plain_demand(store: &Store) -> Vec<f64> {
    let (mut so_far, mut at_delivery) = (vec![1.0], vec![]);
    for (chance, weights) in store.delivery.iter().zip(store.daily_sales.iter().cycle()) {
        at_delivery.resize(so_far.len(), 0.0);
        for (sum, probability) in at_delivery.iter_mut().zip(&so_far) {
            *sum += chance * probability;
        }

        let whole: f64 = weights.iter().sum();
        let mut by_tonight = vec![0.0; so_far.len() + weights.len() - 1];
        for (sold, weight) in weights.iter().enumerate().filter(|(_, &weight)| weight > 0.0) {
            for (sum, probability) in by_tonight[sold..].iter_mut().zip(&so_far) {
                *sum += probability * (weight / whole);
            }
        }
        so_far = by_tonight;
    }
    at_delivery
}

/// The expected number of units that sell, out of `extra` that are put on top of `stock`.
pub fn sold_of(demand: &[f64], stock: usize, extra: usize) -> f64 {
    demand.iter().skip(stock).enumerate().map(|(short, p)| short.min(extra) as f64 * p).sum()
}

pub fn lost_sales(demand: &[f64], stock: usize) -> f64 {
    sold_of(demand, stock, usize::MAX)
}

pub fn chance_of_at_least(demand: &[f64], units: usize) -> f64 {
    demand.iter().skip(units).sum()
}

/// Follows the stock on the shelf a day at a time, for each day of arrival, without the library.
/// Returns the expected lost sales, the early loss and the chance of a shortage.
pub fn plain_outlook(store: &Store, sent: usize) -> (f64, f64, f64) {
    let (mut lost, mut early, mut shortage) = (0.0, 0.0, 0.0);
    for (road, &chance) in store.arrival.iter().enumerate() {
        // The probability of each stock with no sale lost so far, and with some lost.
        let mut shelf = vec![[0.0; 2]; store.stock as usize + 1];
        shelf[store.stock as usize][0] = chance;
        for (day, weights) in (0..store.delivery.len()).zip(store.daily_sales.iter().cycle()) {
            if day == road {
                shelf.splice(0..0, vec![[0.0; 2]; sent]);
            }

            let whole: f64 = weights.iter().sum();
            let counted: f64 = store.delivery[day + 1..].iter().sum();
            let mut tonight = vec![[0.0; 2]; shelf.len()];
            let mut lost_today = 0.0;
            for (wanted, weight) in weights.iter().enumerate().filter(|(_, &weight)| weight > 0.0) {
                for (stock, chances) in shelf.iter().enumerate() {
                    let [never_short, was_short] = chances.map(|p| p * (weight / whole));
                    if wanted <= stock {
                        tonight[stock - wanted][0] += never_short;
                        tonight[stock - wanted][1] += was_short;
                    } else {
                        tonight[0][1] += never_short + was_short;
                        lost_today += (never_short + was_short) * (wanted - stock) as f64;
                        shortage += counted * never_short;
                    }
                }
            }

            lost += counted * lost_today;
            if day < road {
                early += counted * lost_today;
            }
            shelf = tonight;
        }
    }
    (lost, early, shortage)
}
