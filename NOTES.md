# Notes

## Open questions
None.

## Rules that must always hold
1. No case is lost or invented: the allocated and leftover cases add up to the supply.
2. No store is sent a case that would take it over its shelf limit.
3. Apart from rule 11, each case goes to the store with room where it saves the most expected sales,
   given when it may arrive, to about nine digits. None goes where it saves less, by more than one part
   in a hundred million, than it would at another store with room. That holds however small the
   savings are, and among the stores that are owed a case too.
4. No case is left over while some store has room for it.
5. Probability beyond a buffer's end is reported, and still counts toward lost sales.
6. Bad input is refused. A call that returns an error, for that or any other reason, leaves the job's
   array as it was. The one exception is `AnswerLost`, which comes after the whole answer is in it.
7. Stores where a case saves the same share the supply evenly, as far as their shelves allow. They may
   end up uneven by what they were owed. The limit is a rare saving that's within a float's error of an
   edge of the rounding, as README.md says under "Ties". Everyday round numbers must stay clear of those
   edges, and savings within a billionth of the whole case always tie.
8. No probability that the job gets back is below 0 or above 1.
9. No case is credited with a sale that was lost before it arrived. However much is sent, a store's
   lost sales are never below its early loss, and never rise.
10. An empty arrival list means that the cases are on the shelf now. The early loss is then 0, and
    allowing for arrivals changes no digit of any other answer.
11. No case that isn't owed is placed while some store is still owed one. A store is owed the fewest
    whole cases that bring today's stock up to its display minimum, or as many of those as fit.
12. A display minimum of 0 means none. With every minimum at 0, allowing for minimums changes no digit
    of any answer.
13. An allocation refuses a store whose display minimum is above its shelf limit, whatever its stock,
    unless that limit is 0. The three calls for one store ignore the minimum.
14. A delivery or arrival probability that's below 0 by no more than a billionth counts as exactly 0, in
    every call and before any check. A histogram's weight gets no such allowance.

## Other rules
- The days' sales, the arrival and the next delivery are all independent. Demand that finds an empty
  shelf is lost, and doesn't wait for the cases or the delivery. Every store's sales are worth the
  same.
- Any histogram is scaled to add up to 1, even one that was cut short. So `[0.5, 0.3]` is read as
  62.5% and 37.5%.
- A store is eligible if its shelf has room for a whole case, even one that saves nothing or can't
  come in time. Room is the shelf limit less today's stock, since that might not sell. To keep a
  store out, the job sets its shelf limit to 0, whatever its display minimum.
- A store's cases all arrive together, and are added to whatever stock is left. The histograms run on
  from today, and don't start again at the arrival.
- Counting stops at the next delivery. Cases that arrive with it, or after it, save nothing.
- A store is unusable if it has no histogram, if a weight or a probability is negative, infinite or
  NaN, if a histogram doesn't add up to a finite number above 0, or if its delivery probabilities
  add up to too far from 1. They may be off by a millionth for each day whose probability is above
  0, up to a thousandth in all, with a billionth more allowed for rounding. A difference that's
  accepted is scaled away. An arrival list that isn't empty is checked and scaled in the same way, by
  every call.
- One unusable store fails the whole allocation, even if it has no room. The first such store is
  named, with its first problem: the histograms are checked in order, then the delivery, then the
  arrival, and then the display minimum.
- A case size of 0, or an allocation array of the wrong length, is rejected as `InvalidArgument`.
- A store that's already over its shelf limit is accepted, and gets nothing.
- Rounding can leave a certain event's probability just under 1.
- A probability that's too small for a float (below about 5e-324) comes back as 0, or as one of the
  smallest floats. One below about 1e-308 has fewer digits. There's no other cutoff.
