Settlement
==========
1. Only the customer records storm, 2027-03-02 14:00 to 20:00 (6h 00m)
   Line 1: split, allowing 2027-03-02 14:00 to 17:00 (3h 00m)

Owner's charge:     USD 1,500.00 to the customer, making it USD 21,500.00 demurrage
Customer's charge:  USD 1,500.00 to the owner, making it USD 20,500.00 demurrage

The two accounts
================
                   Owner                    Customer
Notice given       2027-03-01 08:00         2027-03-01 08:00
Clock starts       2027-03-01 08:00         2027-03-01 08:00
Allowance spent    2027-03-02 08:00         2027-03-02 08:00
Loading completed  2027-03-03 08:00         2027-03-03 07:00
Time allowed       24h 00m                  24h 00m
Time counted       45h 30m                  44h 30m
Balance            21h 30m over             20h 30m over
Charge             USD 21,500.00 demurrage  USD 20,500.00 demurrage

The two charges are USD 1,000.00 apart.

Agreed periods
==============
Period                                 Length  Owner counts          Customer counts
2027-03-01 08:00 to 2027-03-02 08:00  24h 00m  100% laytime          the same
2027-03-02 08:00 to 12:00              4h 00m  100% demurrage        the same
2027-03-02 12:00 to 17:00              5h 00m  50% demurrage, storm  the same
2027-03-02 17:00 to 2027-03-03 07:00  14h 00m  100% demurrage        the same

Disputed periods
================
Period                     Length  Owner counts    Customer counts  At issue
2027-03-03 07:00 to 08:00  1h 00m  100% demurrage  completed        point 2

Points in dispute
=================
Each value is for conceding that point alone, with the rest of that side's account kept.

2. The customer says that loading was over, 2027-03-03 07:00 to 08:00 (1h 00m)
   Owner, line 3:             2027-03-03 08:00 completed
   Customer, line 3:          2027-03-03 07:00 completed
   If the owner concedes:     USD 1,000.00 to the customer, making it USD 20,500.00 demurrage
   If the customer concedes:  USD 1,000.00 to the owner, making it USD 21,500.00 demurrage
