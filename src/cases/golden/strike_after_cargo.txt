The two accounts
================
                   Owner                   Customer
Notice given       2027-03-01 08:00        2027-03-01 08:00
Clock starts       2027-03-01 08:00        2027-03-01 08:00
Allowance spent    2027-03-02 18:18        2027-03-02 18:18
Loading completed  2027-03-03 08:00        2027-03-03 08:00
Time allowed       34h 17.14m              34h 17.14m
Time counted       36h 18m                 36h 18m
Balance            2h 00.86m over          2h 00.86m over
Charge             USD 2,014.29 demurrage  USD 2,014.29 demurrage

The two charges are the same.

Agreed periods
==============
Period                                 Length  Owner counts                  Customer counts
2027-03-01 08:00 to 2027-03-02 12:00  28h 00m  100% laytime                  the same
2027-03-02 12:00 to 18:18              6h 18m  100% laytime, despite strike  the same
2027-03-02 18:18 to 2027-03-03 06:00  11h 42m  0% demurrage, strike          the same
2027-03-03 06:00 to 08:00              2h 00m  100% demurrage                the same

Disputed periods
================
None.

Points in dispute
=================
None.
