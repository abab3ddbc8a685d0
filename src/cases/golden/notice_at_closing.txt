The two accounts
================
                   Owner                    Customer
Notice given       2027-03-25 16:59         2027-03-25 17:00
Clock starts       2027-03-25 16:59         2027-03-30 08:00
Allowance spent    2027-03-31 04:59         never
Loading completed  2027-03-31 20:00         2027-03-31 20:00
Time allowed       48h 00m                  48h 00m
Time counted       63h 01m                  36h 00m
Balance            15h 01m over             12h 00m saved
Charge             USD 15,016.67 demurrage  USD 6,000.00 despatch

The two charges are USD 21,016.67 apart.

Agreed periods
==============
Period                                 Length  Owner counts                  Customer counts
2027-03-26 00:00 to 2027-03-27 00:00  24h 00m  0% laytime, holiday           not started
2027-03-27 12:00 to 2027-03-29 00:00  36h 00m  0% laytime, weekend           not started
2027-03-29 00:00 to 08:00              8h 00m  0% laytime, weekend, holiday  not started
2027-03-29 08:00 to 2027-03-30 00:00  16h 00m  0% laytime, holiday           not started
2027-03-30 08:00 to 2027-03-31 04:59  20h 59m  100% laytime                  the same
2027-03-31 04:59 to 20:00             15h 01m  100% demurrage                100% laytime

Disputed periods
================
Period                                 Length  Owner counts  Customer counts  At issue
2027-03-25 16:59 to 2027-03-26 00:00   7h 01m  100% laytime  not started      point 1
2027-03-27 00:00 to 12:00             12h 00m  100% laytime  not started      point 1
2027-03-30 00:00 to 08:00              8h 00m  100% laytime  not started      point 1

Points in dispute
=================
Each value is for conceding that point alone, with the rest of that side's account kept.

1. The customer says that the clock hadn't started, 2027-03-25 16:59 to 2027-03-30 08:00 (111h 01m)
   Owner, line 1:             2027-03-25 16:59 notice # sent
   Customer, line 1:          2027-03-25 17:00 notice # received
   If the owner concedes:     USD 21,016.67 to the customer, making it USD 6,000.00 despatch
   If the customer concedes:  USD 21,016.67 to the owner, making it USD 15,016.67 demurrage
