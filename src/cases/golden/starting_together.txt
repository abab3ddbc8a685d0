The two accounts
================
                   Owner                  Customer
Notice given       2027-03-01 08:00       2027-03-01 08:00
Clock starts       2027-03-01 14:00       2027-03-01 14:00
Allowance spent    never                  never
Loading completed  2027-03-02 14:00       2027-03-02 14:00
Time allowed       30h 00m                30h 00m
Time counted       24h 00m                21h 00m
Balance            6h 00m saved           9h 00m saved
Charge             USD 3,000.00 despatch  USD 4,500.00 despatch

The two charges are USD 1,500.00 apart.

Agreed periods
==============
Period                                 Length  Owner counts  Customer counts
2027-03-01 08:00 to 14:00              6h 00m  not started   the same
2027-03-01 14:00 to 16:00              2h 00m  100% laytime  the same
2027-03-01 19:00 to 2027-03-02 14:00  19h 00m  100% laytime  the same

Disputed periods
================
Period                     Length  Owner counts  Customer counts               At issue
2027-03-01 16:00 to 18:00  2h 00m  100% laytime  0% laytime, rain, ship crane  points 1, 2 and 3
2027-03-01 18:00 to 19:00  1h 00m  100% laytime  0% laytime, rain              point 2

Points in dispute
=================
Each value is for conceding that point alone, with the rest of that side's account kept.

1. Only the owner records work, 2027-03-01 16:00 to 17:00 (1h 00m)
   Owner, line 2:             2027-03-01 16:00 to 17:00 work
   Customer:                  no matching event
   If the owner concedes:     no change
   If the customer concedes:  no change

2. Only the customer records rain, 2027-03-01 16:00 to 19:00 (3h 00m)
   Owner:                     no matching event
   Customer, line 3:          2027-03-01 16:00 to 19:00 rain
   If the owner concedes:     USD 1,500.00 to the customer, making it USD 4,500.00 despatch
   If the customer concedes:  USD 1,000.00 to the owner, making it USD 3,500.00 despatch
   DON'T ADD:                 its value depends on point 3 (group 1)

3. Only the customer records ship crane, 2027-03-01 16:00 to 18:00 (2h 00m)
   Owner:                     no matching event
   Customer, line 2:          2027-03-01 16:00 to 18:00 ship crane
   If the owner concedes:     USD 500.00 to the customer, making it USD 3,500.00 despatch
   If the customer concedes:  no change
   DON'T ADD:                 its value depends on point 2 (group 1)

Points that affect each other
=============================
The separate values of these points must not be added up. Each figure here comes from
running the clock again, with the whole group conceded at once.

Group 1: points 2 and 3
   If the owner concedes:     USD 1,500.00 to the customer, making it USD 4,500.00 despatch
   If the customer concedes:  USD 1,500.00 to the owner, making it USD 3,000.00 despatch
