The two accounts
================
                   Owner                    Customer
Notice given       2027-03-01 08:00         2027-03-01 08:00
Clock starts       2027-03-01 08:00         2027-03-01 08:00
Allowance spent    2027-03-02 10:00         2027-03-02 10:00
Loading completed  2027-03-03 08:00         2027-03-03 08:00
Time allowed       24h 00m                  24h 00m
Time counted       42h 30m                  42h 30m
Balance            18h 30m over             18h 30m over
Charge             USD 18,500.00 demurrage  USD 18,500.00 demurrage

The two charges are the same.

Agreed periods
==============
Period                                 Length  Owner counts                   Customer counts
2027-03-01 08:00 to 10:00              2h 00m  100% laytime                   the same
2027-03-01 10:00 to 12:00              2h 00m  0% laytime, rain               the same
2027-03-01 12:00 to 22:00             10h 00m  100% laytime                   the same
2027-03-01 22:00 to 2027-03-02 06:00   8h 00m  100% laytime, despite night    the same
2027-03-02 06:00 to 10:00              4h 00m  100% laytime                   the same
2027-03-02 10:00 to 13:00              3h 00m  100% demurrage                 the same
2027-03-02 13:00 to 16:00              3h 00m  2/3 demurrage, rain            the same
2027-03-02 16:00 to 22:00              6h 00m  100% demurrage                 the same
2027-03-02 22:00 to 2027-03-03 01:00   3h 00m  100% demurrage, despite night  the same
2027-03-03 01:00 to 06:00              5h 00m  50% demurrage, night           the same
2027-03-03 06:00 to 08:00              2h 00m  100% demurrage                 the same

Disputed periods
================
None.

Points in dispute
=================
None.
