# restock

A library for a Rust planning job, which divides scarce cases of one product among stores by the
sales that each case is expected to save. It convolves each store's daily sales histograms over its
uncertain delivery time, so a store that sells in lumps isn't mistaken for its average. It also
allows for the days that the cases spend on the road, and brings each store up to its display minimum
first. Forecasting and ordering stay with the job.

## Using it
Build the crate, and run the small job in hosts/rust:

    stet release restock.stet --lib rust -o dist/rust
    cargo run --manifest-path hosts/rust/Cargo.toml

In your own job, add `stet_restock = { path = "dist/rust" }` to the dependencies, and call it:

```rust
use stet_restock::{allocate, Store};

fn main() -> Result<(), Box<dyn std::error::Error>> {
    let lumpy = Store {
        daily_sales: vec![vec![3.0, 0.0, 0.0, 0.0, 1.0]], // 4 units on one day in four
        delivery: vec![0.0, 0.5, 0.5],                    // after one day or two
        shelf_limit: 12,
        stock: 2,
        arrival: vec![],    // the cases are on the shelf now
        display_minimum: 0, // none
    };
    let steady = Store { daily_sales: vec![vec![0.0, 1.0]], ..lumpy.clone() }; // the same average

    let mut cases = [0; 2];
    let plan = allocate(&[steady, lumpy], 1, 4, &mut cases)?; // one case of 4 units
    assert_eq!((cases, plan.leftover), ([0, 1], 0));
    assert_eq!(plan.outlooks[1].lost_sales_after, 0.0625);
    Ok(())
}
```

| Function | What it puts in your array | What it returns |
|-|-|-|
| `allocate(&stores, supply, case_size, &mut cases)` | Each store's whole cases | The leftover cases, and for each store its expected lost sales before and after, its early loss, and its chance of a shortage |
| `demand_before_delivery(&store, &mut probabilities)` | The probability of a demand of 0, 1, 2… units | A `Tail` |
| `expected_lost_sales(&store, &mut lost_sales)` | The expected lost sales with 0, 1, 2… units in stock | A `Tail` |
| `lost_sales_if_sent(&store, &mut lost_sales)` | The expected lost sales if it's sent 0, 1, 2… units, whatever its shelf limit | The early loss, and the `Tail` of its need |

- `daily_sales` has a histogram for each day, starting today, and they repeat. Give one if all days
  are alike, or seven for a week. The weights may be counts of days or probabilities. Each histogram
  is scaled to add up to 1, so don't cut off its largest sales.
- `delivery[n]` is the probability that the next delivery comes after exactly n days of sales. The
  total may be off 1 by a millionth for each day that's above 0, up to a thousandth in all, and is then
  scaled to 1. Six decimals are enough for up to 2,000 possible days, as long as none of those rounds
  to 0. A day that does earns no allowance: 0.99999 on one day, with the rest spread over 30 more, is
  refused once it's written with six decimals. Give such a list more digits.
- `arrival[n]` is the probability that the cases reach the shelf after exactly n days of sales. It's
  checked and scaled as `delivery` is, and an empty list means that they're there now. Until they
  come, the store sells from its own stock. `demand_before_delivery` and `expected_lost_sales` send
  nothing, so they only check it.
- In both lists, a probability that's below 0 by no more than a billionth, as `1.0 - 0.8 - 0.2` is,
  counts as exactly 0. Anything lower is refused, and so is any negative weight in a histogram.
- `display_minimum` is the least that a store should have on show, or 0 for none. Only `allocate`
  uses it, and refuses one that's above `shelf_limit`, whatever the stock. The exception is a limit of
  0, which just keeps the store out.
- The *early loss* is the expected sales lost before the arrival or the next delivery, whichever comes
  first. No case can save it, and the lost sales include it. A *shortage* is any lost sale, early or
  late.
- A store's *need* is the demand from the arrival until the next delivery that its own stock can't
  meet. It's 0 if the cases come too late.
- `supply` is in cases. Sales, `stock`, `shelf_limit` and `display_minimum` are in single units.
- A `Tail` is what lies beyond your array's end: the probability that demand is at least the array's
  length, and the expected demand above that length. From `lost_sales_if_sent` it's the same for need.
  A short array costs no accuracy.
- Bad input is an `Err` that names the field, and from `allocate` the store.
- Any `Err` leaves your array as it was, even `TooLarge` at a memory limit. The one exception is
  `AnswerLost`. That means that the call finished but the crate couldn't hand back its result, so the
  whole answer is in the array. Don't build with `--cancelable`, which lets a time limit stop a call
  while it writes.

**Display minimums.** A store is *owed* the fewest whole cases that bring today's stock up to its
minimum, whatever its sales and its arrival. The shelf limit still holds, so if those don't all fit,
it's owed the ones that do, and stays below its minimum, which isn't refused or reported. Owed cases are
placed before any others, even if they save nothing. If there are too few, each goes to the store that's
still owed one where it saves the most. They count as already given when the rest are divided, and the
outlooks include them.

**Ties.** Savings are compared to about nine digits. One that's within 1.0753 billionths of the whole
case counts as the whole case. Any other is rounded to 30 significant bits, and goes up if it's more than
0.490208 of the way to the next such number. Those that are then equal tie: the store that has been
given fewer cases wins, and then the earlier one. So cases that are sure to sell are dealt out in turn,
and a tiny saving still beats none. The lost sales that you get back keep all their digits.

**The limit of that rule.** A saving is a sum of floats, which is usually off by a few parts in 1e15 or
less. So equal savings can still round apart if they're that close to one of the rule's edges, and one
store may then fill its shelf before another gets a case. That's roughly one arbitrary saving in a
million, and more with very long waits or very large cases. The rule's two numbers were picked to keep
its edges clear of these round savings:
- Those of a store that sells out on its first day that isn't idle, with a history of up to 100 days or
  of 182, 364 or 365, a wait of exactly 1 to 28 days, and a case of 1, 3, 5, 9, 15 or 25 units, or a
  power of two times that.
- Those of a case that either sells whole or not at all, with a chance of six decimals.
- Fractions of up to 1,000 parts, and numbers of up to 40 bits.

20,000 stores, with a week of 25-bin histograms and waits of up to 28 days, take about 0.3 s on one
core. A store's work grows with its days × bins × shelf limit, and each case placed is one step of a
heap, owed or not. Zeros at the end of a histogram or of `delivery` don't count as bins or days. A
store also keeps about 16 bytes for each unit that its shelf could hold and its demand could reach, so
give real shelf limits if some sales are in the thousands.

With arrivals spread over a week, those stores take about twice as long, and the very smallest take
three to four times. A store with an arrival keeps up to 8 more bytes for each unit. Zeros at the end of
`arrival`, and its days after the last possible delivery, are only checked and scaled, at about 5 ns
each.

## What's proved
These hold for input of any size, as long as memory lasts. The proofs stop in two places:
- A saving or a loss here is what the floating-point formulas in formula.stet give. That those are
  accurate is only tested, and their last digits can change with the shelf limit or your array's length.
- The crate's passing of values between Rust and the library is only tested.

**Allocation,** for every call that succeeds:
- The allocated and leftover cases add up to the supply.
- No store is sent a case that would take it over its shelf limit.
- No case goes to a store whose display minimum is above its shelf limit.
- No case is left over while a store has room for it.
- No case that isn't owed is placed while some store is still owed one.
- If the supply covers all that's owed, every store gets what it's owed. Only cases that fit are owed,
  so a store can still end up below its minimum.

**Best use.** Take any case that was placed, and any store that still has room for another. Unless one
of those two cases is owed and the other isn't:
- The placed case saves at least as much as the other would, once both savings are rounded as under
  "Ties". Each saving allows for that store's arrival and its earlier cases.
- Rounding costs the placed case at most one part in a hundred million of the other's saving, plus
  1e-50 of a sale. No saving counts as more than the whole case. That the 1e-50 isn't needed is only
  tested.
- If the rounded savings are equal, the case went to the store that had fewer, or else to the earlier
  store.
- Savings within 1.05 billionths of the whole case always tie, so those cases are dealt out in turn.
  That a saving that's truly within a billionth comes out so close is only tested. So is that other
  equal savings tie, within the limit under "Ties".

**The numbers:**
- Each probability, tail, lost sale, early loss, saving and outlook is exactly what the formulas give.
  They use every day of the wait with its own histogram, and have no cutoff for a small probability.
  There are two exceptions: a probability that rounds to above 1 comes back as 1, and an empty array
  for `lost_sales_if_sent` gets a tail whose probability is exactly 1.
- No probability is below 0 or above 1, in your array, a `Tail` or an outlook. `expected_lost_sales`
  puts no negative loss in your array, and none that rises with more stock. That no result is NaN is
  only tested.
- Sending more never raises a store's lost sales, and never takes them below the early loss that's
  reported. That holds for the outlooks and for `lost_sales_if_sent`. That the early loss counts just
  the sales lost before the arrival is only tested.
- With an empty arrival list, the early loss is 0, and the savings and outlook come from the demand
  before the delivery alone.
- A delivery or arrival probability that's up to a billionth below 0 goes into the formulas and the
  checks as 0.
- A display minimum changes no refusal or answer of the three calls for one store.

**Refusals:**
- A store is refused exactly when its histograms, delivery or arrival probabilities are unusable, as
  NOTES.md defines that, or when `allocate` finds its display minimum above a shelf limit that isn't 0.
  Your array is then unchanged.
- The error names the first bad store, and the kind and place of its first problem. The wording of
  its message is only tested.
- Every call ends. None is aborted by a bad index or an overflow, except perhaps where `allocate` lists
  a store's savings and makes the first check below.

## What's checked on every call
- `allocate` checks that no saving is negative or NaN, and that no case's rounded saving is more than
  the one before it at the same store. If that failed, the call would return an `Aborted` error. That
  it doesn't is only tested, with weights from the smallest float up to 1e301.
- A case size of 0 and an array of the wrong length are rejected before any work is done.

## What's only tested
- **Accuracy.** The distributions, tails, lost sales, savings and outlooks are compared with plain
  models, to a relative error of 1e-12. One lists every way that three days could go. Another walks
  through waits of up to eight weeks, with up to 31 histograms, and through shorter ones with
  probabilities as small as 1e-300. Rounding grows with the wait, so a longer one may be less exact.
- **Arrivals.** Early losses, needs, savings and outlooks are compared in the same way with a model that
  pairs each demand before the arrival with each demand after it. That model is itself checked against
  one that follows the shelf through every way that three days could go. Cases that can't come in time
  have to save exactly nothing, and a chance of 5e-324 that they do has to be kept.
- **That an array and its tail hold all of the probability.** That's part of the same comparisons. A
  lone chance as small as 5e-324 has to come back exactly, and 10,000 days have to add up to within
  1e-11 of 1.
- **That no other allocation loses fewer sales.** Small ones are compared with a search of all
  allocations, and those of hundreds of cases with the model's savings, to two billionths. Those with
  arrivals are only compared with the model's savings. So are those with minimums, which may give up
  sales to place what's owed.
- **That a sure case's saving is within a billionth of the whole case.** That's tried with cases of
  100,001 units, and with waits of 10,000 days. Rounding grows with days × bins, so a wait of
  thousands of days on histograms of a million bins could use up that billionth.
- **That equal savings tie on round numbers.** Each kind that's listed under "Ties" has to round the same
  when it's off by 5e-15 of itself. From Rust, six stores have to share evenly in each of about 490,000
  mixes of history, idle days, wait and case size.
- **That minimums of 0 give the answers from before there were minimums.** The tests from then still
  pass, and the two builds were compared by hand on 260,000 stores, bit for bit.
- **That savings are rounded to exactly 30 bits,** and that those a hundred-millionth apart never tie,
  at every scale down to the smallest float.
- **That zeros at the end of a list change no result,** and don't lengthen the convolutions. Nor do
  arrival days after the last possible delivery. The times above were measured by hand.
- **That delivery probabilities at the very limit are accepted,** however their sum rounds. That's
  tried with up to 3,000 days, and rounding to six decimals with up to 2,000.
- **That a call that runs out of memory leaves your array as it was.** Each of the four is stopped at
  every limit that's too small for it, 8 bytes apart. None of those has ended in `AnswerLost`.
- **The calls from Rust.** test/hosts.sh runs the caller and its tests. Those compare the 20,000
  stores, and histograms of 1,000 bins, with a plain convolution that's written in Rust. With
  arrivals, they follow each of the 20,000 shelves a day at a time. With minimums, they try one supply
  that covers what's owed and one that doesn't.
