Settlement
==========
1. The customer says that the clock hadn't started, 2027-03-03 14:00 to 17:00 (3h 00m)
   Line 1: the owner concedes
3. Only the customer records ship crane, 2027-03-10 06:00 to 10:00 (4h 00m)
   Line 2: the customer concedes

Owner's charge:     USD 47,000.00 to the customer, making it USD 56,500.00 demurrage
Customer's charge:  USD 2,000.00 to the owner, making it USD 54,500.00 demurrage

The two accounts
================
                   Owner                    Customer
Notice given       2027-03-03 08:00         2027-03-03 11:00
Clock starts       2027-03-03 17:00         2027-03-03 17:00
Allowance spent    2027-03-08 09:30         2027-03-08 11:30
Loading completed  2027-03-10 18:00         2027-03-10 18:00
Time allowed       64h 00m                  64h 00m
Time counted       120h 30m                 118h 30m
Balance            56h 30m over             54h 30m over
Charge             USD 56,500.00 demurrage  USD 54,500.00 demurrage

The two charges are USD 2,000.00 apart.

Agreed periods
==============
Period                                 Length  Owner counts                  Customer counts
2027-03-03 08:00 to 17:00              9h 00m  not started                   the same
2027-03-03 17:00 to 2027-03-04 08:00  15h 00m  100% laytime                  the same
2027-03-04 10:00 to 12:00              2h 00m  0% laytime, rain              the same
2027-03-04 12:00 to 13:00              1h 00m  0% laytime, rain, ship crane  the same
2027-03-04 13:00 to 16:00              3h 00m  50% laytime, ship crane       the same
2027-03-04 16:00 to 2027-03-06 12:00  44h 00m  100% laytime                  the same
2027-03-06 12:00 to 2027-03-08 08:00  44h 00m  0% laytime, weekend           the same
2027-03-08 08:00 to 09:30              1h 30m  100% laytime                  the same
2027-03-08 09:30 to 11:30              2h 00m  100% demurrage                100% laytime
2027-03-08 11:30 to 13:00              1h 30m  100% demurrage                the same
2027-03-08 13:00 to 19:00              6h 00m  100% demurrage, despite rain  the same
2027-03-08 19:00 to 2027-03-10 18:00  47h 00m  100% demurrage                the same

Disputed periods
================
Period                     Length  Owner counts  Customer counts   At issue
2027-03-04 08:00 to 10:00  2h 00m  100% laytime  0% laytime, rain  point 2

Points in dispute
=================
Each value is for conceding that point alone, with the rest of that side's account kept.

2. Only the customer records rain, 2027-03-04 08:00 to 10:00 (2h 00m)
   Owner, line 4:             2027-03-04 10:00 to 13:00 rain # deck log, page 12
   Customer, line 4:          2027-03-04 08:00 to 13:00 rain # port weather station
   If the owner concedes:     USD 2,000.00 to the customer, making it USD 54,500.00 demurrage
   If the customer concedes:  USD 2,000.00 to the owner, making it USD 56,500.00 demurrage
