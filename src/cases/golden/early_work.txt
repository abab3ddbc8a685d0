The two accounts
================
                   Owner                   Customer
Notice given       2027-03-01 08:00        2027-03-01 08:00
Clock starts       2027-03-01 14:00        2027-03-01 14:00
Allowance spent    2027-03-02 10:30        2027-03-02 12:00
Loading completed  2027-03-02 12:00        2027-03-02 12:00
Time allowed       24h 00m                 24h 00m
Time counted       25h 30m                 24h 00m
Balance            1h 30m over             0h 00m saved
Charge             USD 1,500.00 demurrage  nothing due

The two charges are USD 1,500.00 apart.

Agreed periods
==============
Period                                 Length  Owner counts                         Customer counts
2027-03-01 09:00 to 10:00              1h 00m  50% laytime, early work              the same
2027-03-01 10:00 to 13:00              3h 00m  1/3 laytime, early work, ship crane  the same
2027-03-01 13:00 to 14:00              1h 00m  50% laytime, early work              the same
2027-03-01 14:00 to 2027-03-02 10:30  20h 30m  100% laytime                         the same
2027-03-02 10:30 to 12:00              1h 30m  100% demurrage                       100% laytime

Disputed periods
================
Period                     Length  Owner counts             Customer counts  At issue
2027-03-01 06:00 to 09:00  3h 00m  50% laytime, early work  not started      point 1

Points in dispute
=================
Each value is for conceding that point alone, with the rest of that side's account kept.

1. Only the owner records work, 2027-03-01 06:00 to 09:00 (3h 00m)
   Owner, line 2:             2027-03-01 06:00 to 2027-03-02 12:00 work
   Customer, line 2:          2027-03-01 09:00 to 2027-03-02 12:00 work
   If the owner concedes:     USD 1,500.00 to the customer, making it nothing due
   If the customer concedes:  USD 1,500.00 to the owner, making it USD 1,500.00 demurrage
