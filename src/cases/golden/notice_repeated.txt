The two accounts
================
                   Owner                     Customer
Notice given       2027-03-03 08:00          2027-03-03 11:00
Clock starts       2027-03-03 14:00          2027-03-03 17:00
Allowance spent    2027-03-06 10:31          2027-03-08 11:31
Loading completed  2027-03-10 18:00          2027-03-10 18:00
Time allowed       64h 00.08m                64h 00.08m
Time counted       167h 30m                  116h 30m
Balance            103h 29.92m over          52h 29.92m over
Charge             USD 103,498.67 demurrage  USD 52,498.67 demurrage

The two charges are USD 51,000.00 apart.

Agreed periods
==============
Period                                 Length  Owner counts                  Customer counts
2027-03-03 08:00 to 14:00              6h 00m  not started                   the same
2027-03-03 17:00 to 2027-03-04 08:00  15h 00m  100% laytime                  the same
2027-03-04 10:00 to 12:00              2h 00m  0% laytime, rain              the same
2027-03-04 12:00 to 13:00              1h 00m  0% laytime, rain, ship crane  the same
2027-03-04 13:00 to 16:00              3h 00m  50% laytime, ship crane       the same
2027-03-04 16:00 to 2027-03-06 10:31  42h 31m  100% laytime                  the same
2027-03-06 10:31 to 12:00              1h 29m  100% demurrage                100% laytime
2027-03-08 08:00 to 11:31              3h 31m  100% demurrage                100% laytime
2027-03-08 11:31 to 13:00              1h 29m  100% demurrage                the same
2027-03-08 13:00 to 19:00              6h 00m  100% demurrage, despite rain  the same
2027-03-08 19:00 to 2027-03-10 06:00  35h 00m  100% demurrage                the same
2027-03-10 10:00 to 18:00              8h 00m  100% demurrage                the same

Disputed periods
================
Period                                 Length  Owner counts                     Customer counts            At issue
2027-03-03 14:00 to 17:00              3h 00m  100% laytime                     not started                point 1
2027-03-04 08:00 to 10:00              2h 00m  100% laytime                     0% laytime, rain           point 2
2027-03-06 12:00 to 2027-03-08 08:00  44h 00m  100% demurrage, despite weekend  0% laytime, weekend        whether the allowance is spent
2027-03-10 06:00 to 10:00              4h 00m  100% demurrage                   50% demurrage, ship crane  point 3

Points in dispute
=================
Each value is for conceding that point alone, with the rest of that side's account kept.

1. The customer says that the clock hadn't started, 2027-03-03 14:00 to 17:00 (3h 00m)
   Owner, line 2:             2027-03-03 08:00 notice # by email
   Customer, line 2:          2027-03-03 11:00 notice # when the holds were passed
   If the owner concedes:     USD 47,000.00 to the customer, making it USD 56,498.67 demurrage
   If the customer concedes:  USD 3,000.00 to the owner, making it USD 55,498.67 demurrage
   DON'T ADD:                 its value depends on point 2 (group 1)

2. Only the customer records rain, 2027-03-04 08:00 to 10:00 (2h 00m)
   Owner, line 4:             2027-03-04 10:00 to 13:00 rain # deck log, page 12
   Customer, line 4:          2027-03-04 08:00 to 13:00 rain # port weather station
   If the owner concedes:     USD 46,000.00 to the customer, making it USD 57,498.67 demurrage
   If the customer concedes:  USD 2,000.00 to the owner, making it USD 54,498.67 demurrage
   DON'T ADD:                 its value depends on point 1 (group 1)

3. Only the customer records ship crane, 2027-03-10 06:00 to 10:00 (4h 00m)
   Owner:                     no matching event
   Customer, line 8:          2027-03-10 06:00 to 10:00 ship crane
   If the owner concedes:     USD 2,000.00 to the customer, making it USD 101,498.67 demurrage
   If the customer concedes:  USD 2,000.00 to the owner, making it USD 54,498.67 demurrage

Points that affect each other
=============================
The separate values of these points must not be added up. Each figure here comes from
running the clock again, with the whole group conceded at once.

Group 1: points 1 and 2
   If the owner concedes:     USD 49,000.00 to the customer, making it USD 54,498.67 demurrage
   If the customer concedes:  USD 49,000.00 to the owner, making it USD 101,498.67 demurrage
