store        cases  lost before  lost after  shortage
steady           1        1.216       0.004      0.4%
lumpy            2        2.104       0.101      3.5%
lumpy, late      2        3.099       0.343      8.5%
left over: 0
chance that lumpy is asked for 10 or more: 8.6%
with 8 units on the road, it loses 0.962, and 0.940 of that early
