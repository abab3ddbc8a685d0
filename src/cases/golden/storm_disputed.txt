The two accounts
================
                   Owner                    Customer
Notice given       2027-03-01 08:00         2027-03-01 08:00
Clock starts       2027-03-01 08:00         2027-03-01 08:00
Allowance spent    2027-03-02 08:00         2027-03-02 08:00
Loading completed  2027-03-03 08:00         2027-03-03 08:00
Time allowed       24h 00m                  24h 00m
Time counted       48h 00m                  46h 00m
Balance            24h 00m over             22h 00m over
Charge             USD 24,000.00 demurrage  USD 22,000.00 demurrage

The two charges are USD 2,000.00 apart.

Agreed periods
==============
Period                                 Length  Owner counts    Customer counts
2027-03-01 08:00 to 10:00              2h 00m  100% laytime    the same
2027-03-01 10:00 to 13:00              3h 00m  100% laytime    100% laytime, despite storm
2027-03-01 13:00 to 2027-03-02 08:00  19h 00m  100% laytime    the same
2027-03-02 08:00 to 18:00             10h 00m  100% demurrage  the same
2027-03-02 22:00 to 2027-03-03 08:00  10h 00m  100% demurrage  the same

Disputed periods
================
Period                     Length  Owner counts    Customer counts       At issue
2027-03-02 18:00 to 22:00  4h 00m  100% demurrage  50% demurrage, storm  point 2

Points in dispute
=================
Each value is for conceding that point alone, with the rest of that side's account kept.

1. Only the customer records storm, 2027-03-01 10:00 to 13:00 (3h 00m)
   Owner:                     no matching event
   Customer, line 2:          2027-03-01 10:00 to 13:00 storm
   If the owner concedes:     no change
   If the customer concedes:  no change

2. Only the customer records storm, 2027-03-02 18:00 to 22:00 (4h 00m)
   Owner:                     no matching event
   Customer, line 3:          2027-03-02 18:00 to 22:00 storm # port closed
   If the owner concedes:     USD 2,000.00 to the customer, making it USD 22,000.00 demurrage
   If the customer concedes:  USD 2,000.00 to the owner, making it USD 24,000.00 demurrage
