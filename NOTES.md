# Notes

## Open questions
None.

## Rules that must always hold
1. No case is lost or invented: the allocated and leftover cases add up to the supply.
2. No store is sent a case that would take it over its shelf limit.
3. No case is left over while some store has room for it.
4. The next case goes to a store with room, which is chosen in this order:
   - A store that's still owed a case comes before one that isn't. A store is owed the fewest whole
     cases that bring today's stock up to its display minimum, or as many of those as fit.
   - Then comes the store where the case saves the most expected sales, given when it may arrive, to
     about nine digits. The rounding never costs more than one part in a hundred million, however small
     the savings are.
   - Then comes the store that has been given fewer cases, owed or not, and then the earlier store. So
     stores where a case saves the same share evenly. Savings within a billionth of the whole case
     always tie. Other equal savings can split only within a float's error of an edge of the rounding,
     and everyday round numbers must stay clear of those edges.
5. Probability beyond a buffer's end is reported, and still counts toward lost sales.
6. No probability that the job gets back is below 0 or above 1.
7. No case is credited with a sale that was lost before it arrived. However much is sent, a store's
   lost sales are never below its early loss, and never rise. With an empty arrival list, the cases are
   on the shelf now, and the early loss is 0.
8. Bad input is refused. For an allocation, that includes a display minimum above a shelf limit that
   isn't 0, whatever the stock. The three calls for one store ignore the minimum.
9. A delivery or arrival probability that's below 0 by no more than a billionth counts as exactly 0, in
   every call and before any check. A histogram's weight gets no such allowance.
10. A call that returns an error, for any reason, leaves the job's array as it was. The one exception
    is `AnswerLost`, which comes after the whole answer is in it.

## Other rules
- The days' sales, the arrival and the next delivery are all independent. Demand that finds an empty
  shelf is lost, and doesn't wait for the cases or the delivery. Every store's sales are worth the
  same.
- A store is eligible if its shelf has room for a whole case, even one that saves nothing or can't
  come in time. Room is the shelf limit less today's stock, since that might not sell.
- A store that's already over its shelf limit is accepted, and gets nothing.
- A store's cases all arrive together, and are added to whatever stock is left. The histograms don't
  start again at the arrival.
- Cases that arrive with the next delivery are already too late to save anything.
- One bad store fails the whole allocation, even if it has no room. Its histograms are checked in order,
  then its delivery, then its arrival, and then its display minimum.
- Rounding can leave a certain event's probability just under 1.
- A probability that's too small for a float (below about 5e-324) comes back as 0, or as one of the
  smallest floats. One below about 1e-308 has fewer digits.
