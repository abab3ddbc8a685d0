Settlement
==========
1. The customer says that the clock hadn't started, 2027-03-01 22:00 to 2027-03-02 14:00 (16h 00m)
   Line 1: split, allowing 2027-03-01 22:00 to 2027-03-02 06:00 (8h 00m)
2. Only the customer records rain, 2027-03-03 09:00 to 09:01 (0h 01m)
   Line 1: split, allowing nothing
3. Only the customer records rain, 2027-03-03 15:00 to 15:31 (0h 31m)
   Line 1: split, allowing 2027-03-03 15:00 to 15:15 (0h 15m)
4. Only the owner records work, 2027-03-04 10:00 to 10:45 (0h 45m)
   Line 2: the customer concedes
5. The customer says that loading was over, 2027-03-04 10:00 to 10:45 (0h 45m)
   Line 1: split, allowing 2027-03-04 10:23 to 10:45 (0h 22m)

Owner's charge:     USD 9,350.00 to the customer, making it USD 21,400.00 demurrage
Customer's charge:  USD 8,916.67 to the owner, making it USD 21,400.00 demurrage

The two accounts
================
                   Owner                    Customer
Notice given       2027-03-01 16:00         2027-03-01 17:00
Clock starts       2027-03-02 06:00         2027-03-02 06:00
Allowance spent    2027-03-03 12:59         2027-03-03 12:59
Loading completed  2027-03-04 10:23         2027-03-04 10:23
Time allowed       30h 00m                  30h 00m
Time counted       51h 24m                  51h 24m
Balance            21h 24m over             21h 24m over
Charge             USD 21,400.00 demurrage  USD 21,400.00 demurrage

The two charges are the same.
Exceptions with no event: ship crane

Agreed periods
==============
Period                                 Length  Owner counts                  Customer counts
2027-03-01 16:00 to 2027-03-02 06:00  14h 00m  not started                   the same
2027-03-02 06:00 to 2027-03-03 09:01  27h 01m  100% laytime                  the same
2027-03-03 09:01 to 10:00              0h 59m  0% laytime, rain              the same
2027-03-03 10:00 to 12:59              2h 59m  100% laytime                  the same
2027-03-03 12:59 to 15:00              2h 01m  100% demurrage                the same
2027-03-03 15:00 to 15:15              0h 15m  100% demurrage, despite rain  the same
2027-03-03 15:15 to 2027-03-04 10:23  19h 08m  100% demurrage                the same
2027-03-04 10:23 to 10:45              0h 22m  completed                     the same

Disputed periods
================
None.

Points in dispute
=================
None.
