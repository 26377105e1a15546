# Reviews

## 2027-01-09, at 0aaabab: no bug found
Tried from a Rust caller that isn't committed, against the built crate:
- 400,000 drawn allocations, on four threads at once, against a new model that follows each shelf a day
  at a time. They mixed minimums, arrivals, twin stores, overfull shelves, -0 and tiny weights. The
  allocations, the outlooks and the three calls for one store (arrays of 0 to 11 items) all agreed.
- 100,000 stores with no minimum, against the build from before minimums: the same, bit for bit.
- No stores, empty lists, NaN, and `u32::MAX` for each count. Two million refused calls left the array
  alone, and memory didn't grow.
- Times, with one argument changed at a time. 20,000 stores took 0.2 to 1.6 s, from a shelf limit of 60
  to none, with and without arrivals. A million stores and 30 million cases took 4 s. Waits of a year
  and of 20,000 days, and lumps of 5,000 units, were no trouble.

### For the owner to decide
These are gaps that README.md or NOTES.md names, most harmful first. Unless stated, the stores are as
in TICKET.md's cases.

1. **A minimum that doesn't fit is missed, and nothing says so** (NOTES.md's open question). One store
   sells 0, with a minimum and a shelf limit of 10. Another sells 10, with a limit of 40. Five cases
   give `[2, 3]`, so the first shows 8 units, and the job has to work that out for itself.
2. **A minimum above the shelf limit is accepted, and makes the whole shelf owed.** Give those two
   stores limits of 40, and the first a mistaken minimum of 4,294,967,295 (a -1 cast to `u32`). Ten
   cases give `[10, 0]`, and the second store loses all 40 sales. Should such a store be refused?
3. **Savings that are exactly equal can round apart, and one store then takes everything.** Two stores
   have limits of 40 and the arrival `[p, 0, 0, 0, 1 - p]`, with p = 0.621624419. One sells 10, and the
   other 10, 11 or 12 with equal weights, so every case saves exactly 4p at either. Ten cases give
   `[10, 0]`, and not `[5, 5]`. README.md allows that, though "equally sure to sell" in NOTES.md's
   rule 7 can be read as ruling it out. No expected sale is lost, and it's rare: this p took a search,
   and all 999,999 values with six decimals gave `[5, 5]`.
4. **Cases that can't come in time are still sent.** One store sells 10, but its cases arrive after 9
   days. Another sells 0. Four cases give `[2, 2]` with none left over, though none saves a sale.
5. **Six decimals aren't always enough.** A delivery has 0.99999 on day 3, and the rest spread evenly
   over the next 30 days. Written with six decimals, those days become 0 and earn no allowance, so the
   whole allocation is refused: "delivery adds up to 0.99999, and not to 1".
6. **No shelf limit can cost a lot of memory.** 500 stores that now and then sell 5,000 units, with a
   wait of 28 days and a limit of `u32::MAX`, took 1.2 GB. That's as README.md warns.

## 2027-01-09, at a7ffddf: no bug found
This looked where the review above didn't, from a Rust caller that isn't committed, against the release:
- Known answers. Poisson days with waits of up to a year, with and without arrivals, and a geometric
  wait of 3,000 days, matched their closed forms to a relative error of 4e-14.
- 30,000 drawn allocations, each changed in ways whose effect is known: one more case, the stores
  reversed, one store taken out with its cases, the histograms given twice, the weights scaled, and
  smaller units. The outlooks matched `lost_sales_if_sent`, and the four `borrowed` calls matched the
  plain ones.
- Ties among 200,000 sure stores, and with cases of 20 million units. 1.5 million stores with weights
  near 0 and near the billionth that decides a tie, none of which aborted a call.
- The job's side: flush-to-zero and the other rounding modes, stacks of 32 KB (24 KB gets an error),
  20,000 short-lived threads, 256 at once, 6,250 memory limits, and arrays of 50 million items.
- Times, on 80 mixes of histogram, wait, stock and shelf limit. Arrivals cost 1.4 to 3.5 times as much
  as none, and tiny weights less than twice as much as ordinary ones.

### For the owner to decide
The six gaps above are still open. These are more, most harmful first, with the same default stores.

7. **Plain counts of days can reach gap 3, with no search.** Two stores have limits of 40 and a
   delivery after exactly 9 days. Each sold nothing on one day of ten. On the other nine the first sold
   40, and the second sold 40 three times and 41 six times. Every case sells at either with a chance of
   exactly 1 - 1e-9, which is the very edge of README.md's "within a billionth". Ten cases give
   `[10, 0]`, where a wait of 8 or 10 days gives `[5, 5]`. With 200 cases for 100 such stores, whose nine
   days were drawn from 40 to 49, **44 stores got none** and 32 got four. At 8 or 10 days, each got two.
   One idle day in 1,000 with a wait of 3 days can also give `[10, 0]`. No expected sale is lost. It
   isn't counted as a bug, since you left this range to "one simple rule" and README.md says that close
   savings can round apart. But these stores are "equally sure to sell", as NOTES.md's rule 7 puts it.
   Is an edge that round numbers land on acceptable?
8. **One store's harmless input stops the whole chain.** A closed store that's kept out by a shelf
   limit of 0, and has no days to count (`[0, 0]`), fails the allocation. So does a delivery of
   `[0, 0.8, 0.2, 1.0 - 0.8 - 0.2]`, whose last item comes to -5.6e-17, though a total may be off by
   millionths. Both follow NOTES.md, and the error names the store.
9. **Fast sellers are slow, however few the cases.** 1,000 stores with 2,000 equal bins, a wait of 14
   days and a limit of 20,000 took 35 s to place one case of 12. That's as README.md's days × bins ×
   shelf limit says. But a store with a limit of 0 and a stock of 20,000 costs just as much.
10. **A call that runs out of memory can wipe the job's array.** 1,000 stores each sell 1, and there
    are 500 cases. Under `Limits::new().memory(247_500)` the call returns `TooLarge`, and the array is
    then all zeros. Only a refusal promises to leave it alone, so a job that falls back on its last
    plan after any `Err` has to keep a copy.
