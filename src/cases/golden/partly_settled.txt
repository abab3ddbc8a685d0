Settlement
==========
2. Only the customer records rain, 2027-03-05 06:00 to 08:00 (2h 00m)
   Line 3: split, allowing 2027-03-05 07:30 to 08:00 (0h 30m)
3. Only the customer records rain, 2027-03-05 09:00 to 10:00 (1h 00m)
   Line 1: the owner concedes
4. Only the customer records rain, 2027-03-05 13:00 to 14:00 (1h 00m)
   Line 1: the owner concedes
5. Only the customer records rain, 2027-03-05 16:00 to 19:00 (3h 00m)
   Line 4: split, allowing 2027-03-05 16:00 to 17:00 (1h 00m)
7. Only the customer records ship crane, 2027-03-08 10:00 to 12:00 (2h 00m)
   Line 2: the customer concedes
8. The customer says that loading was over, 2027-03-08 17:00 to 18:00 (1h 00m)
   Line 2: the customer concedes

Owner's charge:     USD 3,500.00 to the customer, making it USD 54,500.00 demurrage
Customer's charge:  USD 5,500.00 to the owner, making it USD 7,750.00 demurrage

The two accounts
================
                   Owner                    Customer
Notice given       2027-03-04 16:00         2027-03-04 16:45
Clock starts       2027-03-04 22:00         2027-03-04 22:45
Allowance spent    2027-03-06 11:30         2027-03-08 10:15
Loading completed  2027-03-08 18:00         2027-03-08 18:00
Time allowed       30h 00m                  30h 00m
Time counted       84h 30m                  37h 45m
Balance            54h 30m over             7h 45m over
Charge             USD 54,500.00 demurrage  USD 7,750.00 demurrage

The two charges are USD 46,750.00 apart.

Agreed periods
==============
Period                                Length  Owner counts             Customer counts
2027-03-04 16:00 to 22:00             6h 00m  not started              the same
2027-03-04 22:45 to 2027-03-05 07:30  8h 45m  100% laytime             the same
2027-03-05 07:30 to 10:00             2h 30m  0% laytime, rain         the same
2027-03-05 10:00 to 13:00             3h 00m  100% laytime             the same
2027-03-05 13:00 to 17:00             4h 00m  0% laytime, rain         the same
2027-03-05 17:00 to 20:00             3h 00m  100% laytime             the same
2027-03-05 20:00 to 22:00             2h 00m  50% laytime, ship crane  the same
2027-03-06 02:00 to 11:30             9h 30m  100% laytime             the same
2027-03-06 11:30 to 12:00             0h 30m  100% demurrage           100% laytime
2027-03-08 08:00 to 10:15             2h 15m  100% demurrage           100% laytime
2027-03-08 10:15 to 18:00             7h 45m  100% demurrage           the same

Disputed periods
================
Period                                 Length  Owner counts                     Customer counts          At issue
2027-03-04 22:00 to 22:45              0h 45m  100% laytime                     not started              point 1
2027-03-05 22:00 to 2027-03-06 02:00   4h 00m  100% laytime                     50% laytime, ship crane  point 6
2027-03-06 12:00 to 2027-03-08 08:00  44h 00m  100% demurrage, despite weekend  0% laytime, weekend      whether the allowance is spent

Points in dispute
=================
Each value is for conceding that point alone, with the rest of that side's account kept.

1. The customer says that the clock hadn't started, 2027-03-04 22:00 to 22:45 (0h 45m)
   Owner, line 1:             2027-03-04 16:00 notice
   Customer, line 1:          2027-03-04 16:45 notice # on board
   If the owner concedes:     USD 44,750.00 to the customer, making it USD 9,750.00 demurrage
   If the customer concedes:  USD 750.00 to the owner, making it USD 8,500.00 demurrage
   DON'T ADD:                 its value depends on point 6 (group 1)

6. Only the customer records ship crane, 2027-03-05 22:00 to 2027-03-06 02:00 (4h 00m)
   Owner, line 4:             2027-03-05 20:00 to 22:00 ship crane
   Customer, line 4:          2027-03-05 20:00 to 2027-03-06 02:00 ship crane
   If the owner concedes:     USD 46,000.00 to the customer, making it USD 8,500.00 demurrage
   If the customer concedes:  USD 2,000.00 to the owner, making it USD 9,750.00 demurrage
   DON'T ADD:                 its value depends on point 1 (group 1)

Points that affect each other
=============================
The separate values of these points must not be added up. Each figure here comes from
running the clock again, with the whole group conceded at once.

Group 1: points 1 and 6
   If the owner concedes:     USD 46,750.00 to the customer, making it USD 7,750.00 demurrage
   If the customer concedes:  USD 46,750.00 to the owner, making it USD 54,500.00 demurrage
