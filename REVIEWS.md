# Reviews

## 2027-01-09, at 0aaabab: no bug found
Tried from a Rust caller that isn't committed, against the built crate:
- 400,000 drawn allocations, on four threads at once, against a new model that follows each shelf a day
  at a time. They mixed minimums, arrivals, twin stores, overfull shelves, -0 and tiny weights. The
  allocations, the outlooks and the three calls for one store (arrays of 0 to 11 items) all agreed.
- 100,000 stores with no minimum, against the build from before minimums: the same, bit for bit.
- No stores, empty lists, NaN, and `u32::MAX` for each count. Two million refused calls left the array
  alone, and memory didn't grow.
- Times, with one argument changed at a time. 20,000 stores took 0.2 to 1.6 s, from a shelf limit of 60
  to none, with and without arrivals. A million stores and 30 million cases took 4 s. Waits of a year
  and of 20,000 days, and lumps of 5,000 units, were no trouble.

### For the owner to decide
These are gaps that README.md or NOTES.md names, most harmful first. Unless stated, the stores are as
in TICKET.md's cases.

1. **A minimum that doesn't fit is missed, and nothing says so** (NOTES.md's open question). One store
   sells 0, with a minimum and a shelf limit of 10. Another sells 10, with a limit of 40. Five cases
   give `[2, 3]`, so the first shows 8 units, and the job has to work that out for itself.
2. **A minimum above the shelf limit is accepted, and makes the whole shelf owed.** Give those two
   stores limits of 40, and the first a mistaken minimum of 4,294,967,295 (a -1 cast to `u32`). Ten
   cases give `[10, 0]`, and the second store loses all 40 sales. Should such a store be refused?
3. **Savings that are exactly equal can round apart, and one store then takes everything.** Two stores
   have limits of 40 and the arrival `[p, 0, 0, 0, 1 - p]`, with p = 0.621624419. One sells 10, and the
   other 10, 11 or 12 with equal weights, so every case saves exactly 4p at either. Ten cases give
   `[10, 0]`, and not `[5, 5]`. README.md allows that, though "equally sure to sell" in NOTES.md's
   rule 7 can be read as ruling it out. No expected sale is lost, and it's rare: this p took a search,
   and all 999,999 values with six decimals gave `[5, 5]`.
4. **Cases that can't come in time are still sent.** One store sells 10, but its cases arrive after 9
   days. Another sells 0. Four cases give `[2, 2]` with none left over, though none saves a sale.
5. **Six decimals aren't always enough.** A delivery has 0.99999 on day 3, and the rest spread evenly
   over the next 30 days. Written with six decimals, those days become 0 and earn no allowance, so the
   whole allocation is refused: "delivery adds up to 0.99999, and not to 1".
6. **No shelf limit can cost a lot of memory.** 500 stores that now and then sell 5,000 units, with a
   wait of 28 days and a limit of `u32::MAX`, took 1.2 GB. That's as README.md warns.
