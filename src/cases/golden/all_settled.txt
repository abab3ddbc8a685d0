Settlement
==========
1. The customer says that the clock hadn't started, 2027-03-03 14:00 to 17:00 (3h 00m)
   Line 1: the customer concedes
2. Only the customer records rain, 2027-03-04 08:00 to 10:00 (2h 00m)
   Line 2: split, allowing 2027-03-04 09:00 to 10:00 (1h 00m)
3. Only the customer records ship crane, 2027-03-10 06:00 to 10:00 (4h 00m)
   Line 1: the customer concedes

Owner's charge:     USD 1,000.00 to the customer, making it USD 102,500.00 demurrage
Customer's charge:  USD 50,000.00 to the owner, making it USD 102,500.00 demurrage

The two accounts
================
                   Owner                     Customer
Notice given       2027-03-03 08:00          2027-03-03 11:00
Clock starts       2027-03-03 14:00          2027-03-03 14:00
Allowance spent    2027-03-06 11:30          2027-03-06 11:30
Loading completed  2027-03-10 18:00          2027-03-10 18:00
Time allowed       64h 00m                   64h 00m
Time counted       166h 30m                  166h 30m
Balance            102h 30m over             102h 30m over
Charge             USD 102,500.00 demurrage  USD 102,500.00 demurrage

The two charges are the same.

Agreed periods
==============
Period                                 Length  Owner counts                     Customer counts
2027-03-03 08:00 to 14:00              6h 00m  not started                      the same
2027-03-03 14:00 to 2027-03-04 09:00  19h 00m  100% laytime                     the same
2027-03-04 09:00 to 12:00              3h 00m  0% laytime, rain                 the same
2027-03-04 12:00 to 13:00              1h 00m  0% laytime, rain, ship crane     the same
2027-03-04 13:00 to 16:00              3h 00m  50% laytime, ship crane          the same
2027-03-04 16:00 to 2027-03-06 11:30  43h 30m  100% laytime                     the same
2027-03-06 11:30 to 12:00              0h 30m  100% demurrage                   the same
2027-03-06 12:00 to 2027-03-08 08:00  44h 00m  100% demurrage, despite weekend  the same
2027-03-08 08:00 to 13:00              5h 00m  100% demurrage                   the same
2027-03-08 13:00 to 19:00              6h 00m  100% demurrage, despite rain     the same
2027-03-08 19:00 to 2027-03-10 18:00  47h 00m  100% demurrage                   the same

Disputed periods
================
None.

Points in dispute
=================
None.
