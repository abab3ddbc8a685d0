The two accounts
================
                   Owner                    Customer
Notice given       2027-03-01 00:00         2027-03-01 00:00
Clock starts       2027-03-01 00:00         2027-03-01 00:00
Allowance spent    from the start           from the start
Loading completed  2027-03-01 23:00         2027-03-01 23:00
Time allowed       0h 00m                   0h 00m
Time counted       23h 00m                  5h 00m
Balance            23h 00m over             5h 00m over
Charge             USD 23,000.00 demurrage  USD 5,000.00 demurrage

The two charges are USD 18,000.00 apart.

Agreed periods
==============
Period                     Length  Owner counts    Customer counts
2027-03-01 00:00 to 02:00  2h 00m  100% demurrage  the same
2027-03-01 20:00 to 23:00  3h 00m  100% demurrage  the same

Disputed periods
================
Period                     Length  Owner counts    Customer counts              At issue
2027-03-01 02:00 to 03:00  1h 00m  100% demurrage  0% demurrage, strike         point 1
2027-03-01 03:00 to 03:30  0h 30m  100% demurrage  0% demurrage, crane, strike  points 1 and 2
2027-03-01 03:30 to 04:00  0h 30m  100% demurrage  0% demurrage, strike         point 1
2027-03-01 04:00 to 04:30  0h 30m  100% demurrage  0% demurrage, crane, strike  points 1 and 3
2027-03-01 04:30 to 05:00  0h 30m  100% demurrage  0% demurrage, strike         point 1
2027-03-01 05:00 to 05:30  0h 30m  100% demurrage  0% demurrage, crane, strike  points 1 and 4
2027-03-01 05:30 to 06:00  0h 30m  100% demurrage  0% demurrage, strike         point 1
2027-03-01 06:00 to 06:30  0h 30m  100% demurrage  0% demurrage, crane, strike  points 1 and 5
2027-03-01 06:30 to 07:00  0h 30m  100% demurrage  0% demurrage, strike         point 1
2027-03-01 07:00 to 07:30  0h 30m  100% demurrage  0% demurrage, crane, strike  points 1 and 6
2027-03-01 07:30 to 08:00  0h 30m  100% demurrage  0% demurrage, strike         point 1
2027-03-01 08:00 to 08:30  0h 30m  100% demurrage  0% demurrage, crane, strike  points 1 and 7
2027-03-01 08:30 to 09:00  0h 30m  100% demurrage  0% demurrage, strike         point 1
2027-03-01 09:00 to 09:30  0h 30m  100% demurrage  0% demurrage, crane, strike  points 1 and 8
2027-03-01 09:30 to 10:00  0h 30m  100% demurrage  0% demurrage, strike         point 1
2027-03-01 10:00 to 10:30  0h 30m  100% demurrage  0% demurrage, crane, strike  points 1 and 9
2027-03-01 10:30 to 11:00  0h 30m  100% demurrage  0% demurrage, strike         point 1
2027-03-01 11:00 to 11:30  0h 30m  100% demurrage  0% demurrage, crane, strike  points 1 and 10
2027-03-01 11:30 to 12:00  0h 30m  100% demurrage  0% demurrage, strike         point 1
2027-03-01 12:00 to 12:30  0h 30m  100% demurrage  0% demurrage, crane, strike  points 1 and 11
2027-03-01 12:30 to 13:00  0h 30m  100% demurrage  0% demurrage, strike         point 1
2027-03-01 13:00 to 13:30  0h 30m  100% demurrage  0% demurrage, crane, strike  points 1 and 12
2027-03-01 13:30 to 14:00  0h 30m  100% demurrage  0% demurrage, strike         point 1
2027-03-01 14:00 to 14:30  0h 30m  100% demurrage  0% demurrage, crane, strike  points 1 and 13
2027-03-01 14:30 to 15:00  0h 30m  100% demurrage  0% demurrage, strike         point 1
2027-03-01 15:00 to 15:30  0h 30m  100% demurrage  0% demurrage, crane, strike  points 1 and 14
2027-03-01 15:30 to 16:00  0h 30m  100% demurrage  0% demurrage, strike         point 1
2027-03-01 16:00 to 16:30  0h 30m  100% demurrage  0% demurrage, crane, strike  points 1 and 15
2027-03-01 16:30 to 20:00  3h 30m  100% demurrage  0% demurrage, strike         point 1

Points in dispute
=================
Each value is for conceding that point alone, with the rest of that side's account kept.

1. Only the customer records strike, 2027-03-01 02:00 to 20:00 (18h 00m)
   Owner:                     no matching event
   Customer, line 3:          2027-03-01 02:00 to 20:00 strike
   If the owner concedes:     USD 18,000.00 to the customer, making it USD 5,000.00 demurrage
   If the customer concedes:  USD 11,000.00 to the owner, making it USD 16,000.00 demurrage
   DON'T ADD:                 its value may depend on other points in group 1

2. Only the customer records crane, 2027-03-01 03:00 to 03:30 (0h 30m)
   Owner:                     no matching event
   Customer, line 4:          2027-03-01 03:00 to 03:30 crane
   If the owner concedes:     USD 500.00 to the customer, making it USD 22,500.00 demurrage
   If the customer concedes:  no change
   DON'T ADD:                 its value may depend on other points in group 1

3. Only the customer records crane, 2027-03-01 04:00 to 04:30 (0h 30m)
   Owner:                     no matching event
   Customer, line 5:          2027-03-01 04:00 to 04:30 crane
   If the owner concedes:     USD 500.00 to the customer, making it USD 22,500.00 demurrage
   If the customer concedes:  no change
   DON'T ADD:                 its value may depend on other points in group 1

4. Only the customer records crane, 2027-03-01 05:00 to 05:30 (0h 30m)
   Owner:                     no matching event
   Customer, line 6:          2027-03-01 05:00 to 05:30 crane
   If the owner concedes:     USD 500.00 to the customer, making it USD 22,500.00 demurrage
   If the customer concedes:  no change
   DON'T ADD:                 its value may depend on other points in group 1

5. Only the customer records crane, 2027-03-01 06:00 to 06:30 (0h 30m)
   Owner:                     no matching event
   Customer, line 7:          2027-03-01 06:00 to 06:30 crane
   If the owner concedes:     USD 500.00 to the customer, making it USD 22,500.00 demurrage
   If the customer concedes:  no change
   DON'T ADD:                 its value may depend on other points in group 1

6. Only the customer records crane, 2027-03-01 07:00 to 07:30 (0h 30m)
   Owner:                     no matching event
   Customer, line 8:          2027-03-01 07:00 to 07:30 crane
   If the owner concedes:     USD 500.00 to the customer, making it USD 22,500.00 demurrage
   If the customer concedes:  no change
   DON'T ADD:                 its value may depend on other points in group 1

7. Only the customer records crane, 2027-03-01 08:00 to 08:30 (0h 30m)
   Owner:                     no matching event
   Customer, line 9:          2027-03-01 08:00 to 08:30 crane
   If the owner concedes:     USD 500.00 to the customer, making it USD 22,500.00 demurrage
   If the customer concedes:  no change
   DON'T ADD:                 its value may depend on other points in group 1

8. Only the customer records crane, 2027-03-01 09:00 to 09:30 (0h 30m)
   Owner:                     no matching event
   Customer, line 10:         2027-03-01 09:00 to 09:30 crane
   If the owner concedes:     USD 500.00 to the customer, making it USD 22,500.00 demurrage
   If the customer concedes:  no change
   DON'T ADD:                 its value may depend on other points in group 1

9. Only the customer records crane, 2027-03-01 10:00 to 10:30 (0h 30m)
   Owner:                     no matching event
   Customer, line 11:         2027-03-01 10:00 to 10:30 crane
   If the owner concedes:     USD 500.00 to the customer, making it USD 22,500.00 demurrage
   If the customer concedes:  no change
   DON'T ADD:                 its value may depend on other points in group 1

10. Only the customer records crane, 2027-03-01 11:00 to 11:30 (0h 30m)
   Owner:                     no matching event
   Customer, line 12:         2027-03-01 11:00 to 11:30 crane
   If the owner concedes:     USD 500.00 to the customer, making it USD 22,500.00 demurrage
   If the customer concedes:  no change
   DON'T ADD:                 its value may depend on other points in group 1

11. Only the customer records crane, 2027-03-01 12:00 to 12:30 (0h 30m)
   Owner:                     no matching event
   Customer, line 13:         2027-03-01 12:00 to 12:30 crane
   If the owner concedes:     USD 500.00 to the customer, making it USD 22,500.00 demurrage
   If the customer concedes:  no change
   DON'T ADD:                 its value may depend on other points in group 1

12. Only the customer records crane, 2027-03-01 13:00 to 13:30 (0h 30m)
   Owner:                     no matching event
   Customer, line 14:         2027-03-01 13:00 to 13:30 crane
   If the owner concedes:     USD 500.00 to the customer, making it USD 22,500.00 demurrage
   If the customer concedes:  no change
   DON'T ADD:                 its value may depend on other points in group 1

13. Only the customer records crane, 2027-03-01 14:00 to 14:30 (0h 30m)
   Owner:                     no matching event
   Customer, line 15:         2027-03-01 14:00 to 14:30 crane
   If the owner concedes:     USD 500.00 to the customer, making it USD 22,500.00 demurrage
   If the customer concedes:  no change
   DON'T ADD:                 its value may depend on other points in group 1

14. Only the customer records crane, 2027-03-01 15:00 to 15:30 (0h 30m)
   Owner:                     no matching event
   Customer, line 16:         2027-03-01 15:00 to 15:30 crane
   If the owner concedes:     USD 500.00 to the customer, making it USD 22,500.00 demurrage
   If the customer concedes:  no change
   DON'T ADD:                 its value may depend on other points in group 1

15. Only the customer records crane, 2027-03-01 16:00 to 16:30 (0h 30m)
   Owner:                     no matching event
   Customer, line 17:         2027-03-01 16:00 to 16:30 crane
   If the owner concedes:     USD 500.00 to the customer, making it USD 22,500.00 demurrage
   If the customer concedes:  no change
   DON'T ADD:                 its value may depend on other points in group 1

Points that affect each other
=============================
The separate values of these points must not be added up. Each figure here comes from
running the clock again, with the whole group conceded at once.

Group 1: points 1, 2, 3, 4, 5, 6, 7, 8, 9, 10, 11, 12, 13, 14 and 15
   These may affect each other. They're too many to try every combination.
   If the owner concedes:     USD 18,000.00 to the customer, making it USD 5,000.00 demurrage
   If the customer concedes:  USD 18,000.00 to the owner, making it USD 23,000.00 demurrage
