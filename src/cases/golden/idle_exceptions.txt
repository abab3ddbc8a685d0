Settlement
==========
1. Only the owner records fog, 2027-02-27 04:00 to 06:00 (2h 00m)
   Line 1: the customer concedes
2. Only the customer records rain, 2027-03-01 10:00 to 12:00 (2h 00m)
   Line 1: the customer concedes

Owner's charge:     no change
Customer's charge:  USD 2,000.00 to the owner, making it USD 6,000.00 demurrage

The two accounts
================
                   Owner                   Customer
Notice given       2027-03-01 08:00        2027-03-01 08:00
Clock starts       2027-03-01 08:00        2027-03-01 08:00
Allowance spent    2027-03-02 08:00        2027-03-02 08:00
Loading completed  2027-03-02 14:00        2027-03-02 14:00
Time allowed       24h 00m                 24h 00m
Time counted       30h 00m                 30h 00m
Balance            6h 00m over             6h 00m over
Charge             USD 6,000.00 demurrage  USD 6,000.00 demurrage

The two charges are the same.
Exceptions with no event: strike, holiday, bunkering

Agreed periods
==============
Period                                 Length  Owner counts    Customer counts
2027-03-01 08:00 to 2027-03-02 08:00  24h 00m  100% laytime    the same
2027-03-02 08:00 to 14:00              6h 00m  100% demurrage  the same

Disputed periods
================
None.

Points in dispute
=================
None.
