# restock

This library is for a Rust planning job that has too few cases of a product for all of its stores. It
sends each case to the store where it's expected to save the most sales before the next delivery.

Slow-selling goods sell in lumps, so an average says little about running out. The library works from
histograms of daily sales instead. It also allows for uncertain deliveries, days on the road, shelf
limits and display minimums. Forecasting and ordering stay with your job.

## Dividing a supply
From this folder, build the crate and run the example:

    stet release restock.stet --lib rust -o dist/rust
    cargo run --manifest-path hosts/rust/Cargo.toml --example one_case

It has one case of 4 units for two stores that both average one sale a day:

```rust
use stet_restock::{allocate, Store};

fn main() -> Result<(), Box<dyn std::error::Error>> {
    let steady = Store {
        daily_sales: vec![vec![0.0, 1.0]], // It sells 1 unit every day.
        delivery: vec![0.0, 0.5, 0.5],     // Its next delivery comes after one day or two.
        shelf_limit: 12,
        stock: 2,
        arrival: vec![],    // What it's sent is on the shelf at once.
        display_minimum: 0, // It has no minimum.
    };

    // This one sells nothing on three days in four, and 4 units on the other.
    let lumpy = Store { daily_sales: vec![vec![3.0, 0.0, 0.0, 0.0, 1.0]], ..steady.clone() };

    let (supply, case_size) = (1, 4);
    let mut cases = [0; 2];
    let plan = allocate(&[steady, lumpy], supply, case_size, &mut cases)?;

    println!("cases: {cases:?}, left over: {}", plan.leftover);
    for (name, outlook) in ["steady", "lumpy"].iter().zip(&plan.outlooks) {
        let (before, after) = (outlook.lost_sales_before, outlook.lost_sales_after);
        println!("{name}: lost sales go from {before} to {after}");
    }
    Ok(())
}
```

It prints this:

```text
cases: [0, 1], left over: 0
steady: lost sales go from 0 to 0
lumpy: lost sales go from 0.8125 to 0.0625
```

The steady store's 2 units will last until its delivery, so the case goes to the lumpy store. The drop
in that store's expected lost sales, 0.75 units, is the case's *saving*.

`allocate` puts each store's cases in your array. It returns the cases that no shelf had room for, and
an *outlook* for each store:
- `lost_sales_before` and `lost_sales_after` are the units that it expects to lose before its next
  delivery, without its cases and with them.
- `early_loss` is the part of both that's lost before the cases arrive. No case can save that *early
  loss*.
- `shortage_probability` is the chance that it still loses any sale, early or late.

In your own job, add `stet_restock = { path = "dist/rust" }` to the dependencies. There's a longer
example in hosts/rust/src/main.rs.

### Describing a store
The supply is in cases, and a store's numbers are in single units.
- `daily_sales` has a histogram for each day, starting today, and they repeat. Give one if all days are
  alike, or seven for a week. Item n is the count of days, or the probability, of selling n units. Each
  histogram is scaled to add up to 1, so don't cut off its largest sales.
- `delivery[n]` is the probability that the next delivery comes after exactly n days of sales.
- `arrival[n]` is the same for the cases reaching the shelf. Until then, the store sells from its own
  `stock`. An empty list means that they're there now.
- `shelf_limit` is the most that the shelf holds. A limit of 0 keeps the store out.
- `display_minimum` is the least that it should have on show, or 0 for none.

A store is *owed* the fewest whole cases that bring today's stock up to its minimum, or as many of
those as fit. So it can stay below its minimum, which isn't refused or reported. Owed cases are placed
first, even if they save nothing. If there are too few, each goes where it saves the most among the
stores that are still owed one.

### Looking at one store
Three more calls each fill an array for one store, and ignore its shelf limit and minimum.
- `demand_before_delivery` gives the probability of a demand of 0, 1, 2… units.
- `expected_lost_sales` gives the expected lost sales with 0, 1, 2… units in stock.
- `lost_sales_if_sent` gives them if the store is sent 0, 1, 2… units. Only this one uses `arrival`,
  which the others just check.

A short array costs no accuracy. The first two calls return a `Tail`, which is the probability that
demand is at least the array's length, and the expected demand above that length. The third returns the
early loss, and a `Tail` of the store's *need*. That's the demand from the arrival until the delivery
that its own stock can't meet.

### Errors
Bad input gets an `Err` that names the field. A store is refused if any of these is true, apart from the
rounding that's allowed under "Decimals":
- It has no histogram, or one that doesn't add up to a finite number above 0.
- A weight or a probability is negative, infinite or NaN.
- Its `delivery`, or an `arrival` that isn't empty, doesn't add up to 1.
- The call is `allocate`, and the minimum is above a shelf limit that isn't 0.

## What's proved
These hold for input of any size, as long as memory lasts. A saving or a loss here is what the
floating-point formulas in formula.stet give.
- The allocated and leftover cases add up to the supply. None is left over while a store has room.
- No case takes a store over its shelf limit, or goes to one whose minimum is above that limit.
- No case that isn't owed is placed while some store is still owed one. If the supply covers all that's
  owed, every store gets what it's owed.
- Apart from that, each case saves at least as much as one more would at any store with room, once
  savings are rounded as under "Ties". Rounding costs at most one part in a hundred million, plus 1e-50
  of a sale. No saving counts as more than the whole case.
- A tie goes to the store that had fewer cases, owed or not, and then to the earlier store. Savings
  within 1.05 billionths of the whole case always tie.
- Each number is exactly what the formulas give, with no cutoff for a small probability. The exceptions
  are that a probability that rounds to above 1 comes back as 1, and that `lost_sales_if_sent` gives an
  empty array a tail whose probability is exactly 1.
- No probability is below 0 or above 1. `expected_lost_sales` gives no negative loss, and none that
  rises with more stock.
- Sending more never raises a store's lost sales, or takes them below its early loss. With an empty
  arrival list, the early loss is 0 and the cases count as stock.
- A store is refused exactly when "Errors" says so, and your array is then unchanged. The error names
  the first bad store and its first problem. The calls for one store ignore its minimum.
- Every call ends. None is aborted by a bad index or an overflow, except perhaps where `allocate` lists
  a store's savings.

Two things are checked on every call of `allocate`. It returns `InvalidArgument` at once for a case size
of 0 or an array of the wrong length. It would return `Aborted` if a saving were negative or NaN, or if
a store's rounded savings rose from one case to the next.

## What's only tested
- The formulas agree with slow, plain models to a relative error of 1e-12. That covers the tails, the
  needs and the early losses. It's tried with up to 31 histograms, waits of up to eight weeks and
  probabilities as small as 1e-300. A longer wait may be less exact, but 10,000 days still add up to
  within 1e-11 of 1. A lone chance of 5e-324 is kept, and cases that come too late save exactly nothing.
- No other allocation loses fewer sales, unless minimums give some up. Small ones are compared with a
  search of all allocations. Those with hundreds of cases, arrivals or minimums are only compared with
  the models' savings, to two billionths.
- No result is NaN, and no call is `Aborted`, with weights from the smallest float up to 1e301.
- Savings are rounded to exactly 30 bits, and the 1e-50 above isn't needed.
- Equal savings tie, and so do those truly within a billionth of the whole case, as far as "Ties" says.
- Totals at the very limit under "Decimals" are accepted, with up to 3,000 days.
- Zeros at the end of a list change no result and don't lengthen the convolutions. Nor do arrival days
  after the last possible delivery.
- A call that runs out of memory leaves your array as it was.
- The messages are worded rightly, and the crate passes values to and from Rust correctly. That's tried
  with 20,000 stores, and with histograms of 1,000 bins.

## Fine print
You can skip this at first.

### Ties
Savings are compared to about nine digits, however small they are. One that's within 1.0753 billionths
of the whole case counts as the whole case. Any other is rounded to 30 significant bits, and goes up if
it's more than 0.490208 of the way to the next such number. The lost sales that you get back keep all
their digits, though the last few can change with the shelf limit or your array's length.

A saving is usually off by a few parts in 1e15 or less. Equal savings can round apart if they're that
close to one of the rule's edges, and one store may then fill its shelf before another gets a case. That
happens to roughly one arbitrary saving in a million, and to more with very long waits or very large
cases. Tests show that a saving is at least 5e-15 of itself from an edge if any of these is true:
- The store sells out on its first day that isn't idle. It has a history of up to 100 days or of 182,
  364 or 365, a wait of exactly 1 to 28 days, and a case of 1, 3, 5, 9, 15 or 25 units, or a power of
  two times that.
- The case either sells whole or not at all, with a chance of six decimals.
- The saving is a fraction of up to 1,000 parts, or a number of up to 40 bits.

Cases that are sure to sell have been tried with 100,001 units, and with waits of 10,000 days. Rounding
grows with days × bins, so thousands of days on histograms of a million bins could use up their
billionth.

### Decimals
The total of `delivery` or `arrival` may be off 1 by a millionth for each day that's above 0, up to a
thousandth, plus a billionth for the sum's own rounding. It's then scaled to 1. Six decimals are enough
for up to 2,000 possible days, as long as none of those rounds to 0 and loses its allowance. So 0.99999
on one day, with the rest spread over 30 more, needs more digits.

In both lists, a probability that's below 0 by no more than a billionth, as `1.0 - 0.8 - 0.2` is, counts
as exactly 0. A histogram's weights get no such allowance.

### Costs
Measured by hand, 20,000 stores with a week of 25-bin histograms and waits of up to 28 days take about
0.3 s on one core. A store's work grows with its days × bins × shelf limit, and each case placed is one
step of a heap. A large stock costs as much time as a large shelf limit, even where the limit is 0.

Arrivals spread over a week make those stores take about twice as long, and the very smallest three to
four times. Zeros at the end of a histogram or of `delivery` don't count as bins or days. Those at the
end of `arrival`, and its days after the last possible delivery, cost up to about 5 ns each.

A store keeps about 16 bytes for each unit that its shelf could hold and its demand could reach, and up
to 8 more with an arrival. So give real shelf limits if some sales are in the thousands.

### Calls that are stopped
Any `Err` leaves your array as it was, even `TooLarge` at a memory limit. The exception is `AnswerLost`,
which no test has seen. It means that the whole answer is in the array, but the crate couldn't hand back
the result. Don't build with `--cancelable`, which lets a time limit stop a call while it writes.
