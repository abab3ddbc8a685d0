The two accounts
================
                   Owner                    Customer
Notice given       2027-03-01 00:00         2027-03-01 00:00
Clock starts       2027-03-01 00:00         2027-03-01 00:00
Allowance spent    from the start           from the start
Loading completed  2027-03-01 23:00         2027-03-01 23:00
Time allowed       0h 00m                   0h 00m
Time counted       23h 00m                  14h 00m
Balance            23h 00m over             14h 00m over
Charge             USD 23,000.00 demurrage  USD 14,000.00 demurrage

The two charges are USD 9,000.00 apart.

Agreed periods
==============
Period                     Length  Owner counts    Customer counts
2027-03-01 00:00 to 02:00  2h 00m  100% demurrage  the same
2027-03-01 05:00 to 07:00  2h 00m  100% demurrage  the same
2027-03-01 08:00 to 10:00  2h 00m  100% demurrage  the same
2027-03-01 15:00 to 23:00  8h 00m  100% demurrage  the same

Disputed periods
================
Period                     Length  Owner counts    Customer counts              At issue
2027-03-01 02:00 to 03:00  1h 00m  100% demurrage  0% demurrage, crane          point 1
2027-03-01 03:00 to 04:00  1h 00m  100% demurrage  0% demurrage, crane, strike  points 1 and 2
2027-03-01 04:00 to 05:00  1h 00m  100% demurrage  0% demurrage, strike         point 2
2027-03-01 07:00 to 08:00  1h 00m  100% demurrage  0% demurrage, crane          point 3
2027-03-01 10:00 to 11:00  1h 00m  100% demurrage  0% demurrage, strike         point 4
2027-03-01 11:00 to 12:00  1h 00m  100% demurrage  0% demurrage, crane, strike  points 4 and 5
2027-03-01 12:00 to 13:00  1h 00m  100% demurrage  0% demurrage, strike         point 4
2027-03-01 13:00 to 14:00  1h 00m  100% demurrage  0% demurrage, crane, strike  points 4 and 6
2027-03-01 14:00 to 15:00  1h 00m  100% demurrage  0% demurrage, strike         point 4

Points in dispute
=================
Each value is for conceding that point alone, with the rest of that side's account kept.

1. Only the customer records crane, 2027-03-01 02:00 to 04:00 (2h 00m)
   Owner:                     no matching event
   Customer, line 3:          2027-03-01 02:00 to 04:00 crane
   If the owner concedes:     USD 2,000.00 to the customer, making it USD 21,000.00 demurrage
   If the customer concedes:  USD 1,000.00 to the owner, making it USD 15,000.00 demurrage
   DON'T ADD:                 its value depends on point 2 (group 1)

2. Only the customer records strike, 2027-03-01 03:00 to 05:00 (2h 00m)
   Owner:                     no matching event
   Customer, line 4:          2027-03-01 03:00 to 05:00 strike
   If the owner concedes:     USD 2,000.00 to the customer, making it USD 21,000.00 demurrage
   If the customer concedes:  USD 1,000.00 to the owner, making it USD 15,000.00 demurrage
   DON'T ADD:                 its value depends on point 1 (group 1)

3. Only the customer records crane, 2027-03-01 07:00 to 08:00 (1h 00m)
   Owner:                     no matching event
   Customer, line 5:          2027-03-01 07:00 to 08:00 crane
   If the owner concedes:     USD 1,000.00 to the customer, making it USD 22,000.00 demurrage
   If the customer concedes:  USD 1,000.00 to the owner, making it USD 15,000.00 demurrage

4. Only the customer records strike, 2027-03-01 10:00 to 15:00 (5h 00m)
   Owner:                     no matching event
   Customer, line 6:          2027-03-01 10:00 to 15:00 strike
   If the owner concedes:     USD 5,000.00 to the customer, making it USD 18,000.00 demurrage
   If the customer concedes:  USD 3,000.00 to the owner, making it USD 17,000.00 demurrage
   DON'T ADD:                 its value depends on points 5 and 6 (group 2)

5. Only the customer records crane, 2027-03-01 11:00 to 12:00 (1h 00m)
   Owner:                     no matching event
   Customer, line 7:          2027-03-01 11:00 to 12:00 crane
   If the owner concedes:     USD 1,000.00 to the customer, making it USD 22,000.00 demurrage
   If the customer concedes:  no change
   DON'T ADD:                 its value depends on point 4 (group 2)

6. Only the customer records crane, 2027-03-01 13:00 to 14:00 (1h 00m)
   Owner:                     no matching event
   Customer, line 8:          2027-03-01 13:00 to 14:00 crane
   If the owner concedes:     USD 1,000.00 to the customer, making it USD 22,000.00 demurrage
   If the customer concedes:  no change
   DON'T ADD:                 its value depends on point 4 (group 2)

Points that affect each other
=============================
The separate values of these points must not be added up. Each figure here comes from
running the clock again, with the whole group conceded at once.

Group 1: points 1 and 2
   If the owner concedes:     USD 3,000.00 to the customer, making it USD 20,000.00 demurrage
   If the customer concedes:  USD 3,000.00 to the owner, making it USD 17,000.00 demurrage

Group 2: points 4, 5 and 6
   If the owner concedes:     USD 5,000.00 to the customer, making it USD 18,000.00 demurrage
   If the customer concedes:  USD 5,000.00 to the owner, making it USD 19,000.00 demurrage
