The two accounts
================
                   Owner                    Customer
Notice given       2027-03-03 08:00         2027-03-03 11:00
Clock starts       2027-03-03 14:00         2027-03-03 17:00
Loading completed  2027-03-10 18:00         2027-03-10 18:00
Time allowed       72h 00m                  72h 00m
Time counted       167h 30m                 160h 30m
Balance            95h 30m over             88h 30m over
Charge             USD 95,500.00 demurrage  USD 88,500.00 demurrage

The two charges are USD 7,000.00 apart.
