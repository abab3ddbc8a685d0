The two accounts
================
                   Owner                  Customer
Notice given       2027-03-01 08:00       2027-03-01 08:00
Clock starts       2027-03-01 08:00       2027-03-01 08:00
Allowance spent    never                  never
Loading completed  2027-03-02 02:00       2027-03-02 02:00
Time allowed       24h 00m                24h 00m
Time counted       18h 00m                18h 00m
Balance            6h 00m saved           6h 00m saved
Charge             USD 3,000.00 despatch  USD 3,000.00 despatch

The two charges are the same.

Agreed periods
==============
Period                                Length  Owner counts                 Customer counts
2027-03-01 08:00 to 10:00             2h 00m  100% laytime                 the same
2027-03-01 10:00 to 16:00             6h 00m  100% laytime, despite storm  the same
2027-03-01 16:00 to 18:00             2h 00m  100% laytime                 100% laytime, despite storm
2027-03-01 18:00 to 2027-03-02 02:00  8h 00m  100% laytime                 the same

Disputed periods
================
None.

Points in dispute
=================
Each value is for conceding that point alone, with the rest of that side's account kept.

1. Only the customer records storm, 2027-03-01 16:00 to 18:00 (2h 00m)
   Owner, line 2:             2027-03-01 10:00 to 16:00 storm
   Customer, line 2:          2027-03-01 10:00 to 18:00 storm
   If the owner concedes:     no change
   If the customer concedes:  no change
