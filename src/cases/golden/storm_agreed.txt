The two accounts
================
                   Owner                    Customer
Notice given       2027-03-01 08:00         2027-03-01 08:00
Clock starts       2027-03-01 08:00         2027-03-01 08:00
Allowance spent    2027-03-02 08:00         2027-03-02 08:00
Loading completed  2027-03-03 08:00         2027-03-03 08:00
Time allowed       24h 00m                  24h 00m
Time counted       45h 00m                  45h 00m
Balance            21h 00m over             21h 00m over
Charge             USD 21,000.00 demurrage  USD 21,000.00 demurrage

The two charges are the same.

Agreed periods
==============
Period                                 Length  Owner counts                 Customer counts
2027-03-01 08:00 to 2027-03-02 04:00  20h 00m  100% laytime                 the same
2027-03-02 04:00 to 08:00              4h 00m  100% laytime, despite storm  the same
2027-03-02 08:00 to 14:00              6h 00m  50% demurrage, storm         the same
2027-03-02 14:00 to 2027-03-03 08:00  18h 00m  100% demurrage               the same

Disputed periods
================
None.

Points in dispute
=================
None.
