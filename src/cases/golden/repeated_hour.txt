The two accounts
================
                   Owner                   Customer
Notice given       2027-10-30 20:00        2027-10-30 20:00
Clock starts       2027-10-30 20:00        2027-10-30 20:00
Allowance spent    2027-10-31 19:00        2027-10-31 20:00
Loading completed  2027-10-31 22:00        2027-10-31 22:00
Time allowed       24h 00m                 24h 00m
Time counted       27h 00m                 26h 00m
Balance            3h 00m over             2h 00m over
Charge             USD 3,000.00 demurrage  USD 2,000.00 demurrage

The two charges are USD 1,000.00 apart.

Agreed periods
==============
Period                                       Length  Owner counts    Customer counts
2027-10-30 20:00 to 2027-10-31 02:30+02:00   6h 30m  100% laytime    the same
2027-10-31 02:30+01:00 to 19:00             16h 30m  100% laytime    the same
2027-10-31 19:00 to 20:00                    1h 00m  100% demurrage  100% laytime
2027-10-31 20:00 to 22:00                    2h 00m  100% demurrage  the same

Disputed periods
================
Period                                 Length  Owner counts  Customer counts   At issue
2027-10-31 02:30+02:00 to 02:30+01:00  1h 00m  100% laytime  0% laytime, rain  point 1

Points in dispute
=================
Each value is for conceding that point alone, with the rest of that side's account kept.

1. Only the customer records rain, 2027-10-31 02:30+02:00 to 02:30+01:00 (1h 00m)
   Owner:                     no matching event
   Customer, line 3:          2027-10-31 02:30+02:00 to 02:30+01:00 rain # weather station
   If the owner concedes:     USD 1,000.00 to the customer, making it USD 2,000.00 demurrage
   If the customer concedes:  USD 1,000.00 to the owner, making it USD 3,000.00 demurrage
