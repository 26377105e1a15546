# restock

A library for a Rust planning job, which divides scarce cases of one product among stores by the
sales that each case is expected to save. It convolves each store's daily sales histograms over its
uncertain delivery time, so a store that sells in lumps isn't mistaken for its average. Forecasting
and ordering stay with the job.

## Using it
Build the crate, and run the small job in hosts/rust:

    stet release restock.stet --lib rust -o dist/rust
    cargo run --manifest-path hosts/rust/Cargo.toml

In your own job, add `stet_restock = { path = "dist/rust" }` to the dependencies, and call it:

```rust
use stet_restock::{allocate, Store};

fn main() -> Result<(), Box<dyn std::error::Error>> {
    let lumpy = Store {
        daily_sales: vec![vec![3.0, 0.0, 0.0, 0.0, 1.0]], // 4 units on one day in four
        delivery: vec![0.0, 0.5, 0.5],                    // after one day or two
        shelf_limit: 12,
        stock: 2,
    };
    let steady = Store { daily_sales: vec![vec![0.0, 1.0]], ..lumpy.clone() }; // the same average

    let mut cases = [0; 2];
    let plan = allocate(&[steady, lumpy], 1, 4, &mut cases)?; // one case of 4 units
    assert_eq!((cases, plan.leftover), ([0, 1], 0));
    assert_eq!(plan.outlooks[1].lost_sales_after, 0.0625);
    Ok(())
}
```

| Function | What it puts in your array | What it returns |
|-|-|-|
| `allocate(&stores, supply, case_size, &mut cases)` | Each store's whole cases | The leftover cases, and for each store its expected lost sales before and after, and its chance of a shortage |
| `demand_before_delivery(&store, &mut probabilities)` | The probability of a demand of 0, 1, 2… units | A `Tail` |
| `expected_lost_sales(&store, &mut lost_sales)` | The expected lost sales with 0, 1, 2… units in stock | A `Tail` |

- `daily_sales` has a histogram for each day, starting today, and they repeat. Give one if all days
  are alike, or seven for a week. The weights may be counts of days or probabilities.
- `delivery[n]` is the probability that the next delivery comes after exactly n days of sales.
- `supply` is in cases. Sales, `stock` and `shelf_limit` are in single units.
- A `Tail` is what lies beyond your array's end: the probability that demand is at least the array's
  length, and the expected demand above that length. A short array costs no accuracy.
- Bad input is an `Err` that names the field, and from `allocate` the store.

20,000 stores, with a week of 25-bin histograms and waits of up to 28 days, take about 0.3 s on one
core. A store's work grows with its days × bins × shelf limit, and each case placed is one step of a
heap.

## What's proved
For every call that returns:
- The allocated and leftover cases add up to the supply.
- No store is sent a case that would take it over its shelf limit.
- No case is left over while a store has room for it.
- No allocated case saves less than one more would at any store that still has room. That compares
  the savings as the library computes them. Computing them is only tested.
- A store is refused exactly when its histograms or delivery probabilities are unusable, as NOTES.md
  defines that, and your array is then unchanged.

## What's only tested or checked
- The distributions, tails, lost sales and savings are floating-point arithmetic. They're tested
  against a model that lists every way the days could go, to a relative error of 1e-12. That includes
  the rule that an array and its tail hold all of the probability.
- On small inputs, the allocation is tested against a search of all allocations. The order of ties is
  tested too.
- Each allocation checks that no saving is negative or NaN, and that no case saves more than the one
  before it at the same store. If that or one of the remaining index checks failed, the call would
  return an `Aborted` error.
- test/hosts.sh runs the Rust caller and its tests, which include the 20,000 stores.
