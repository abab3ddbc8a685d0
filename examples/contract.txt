# MV Northern Star, wheat from Rouen
currency:   USD
zone:       Europe/Paris
allowance:  24,000 at 9,000 per day
demurrage:  24,000 per day
despatch:   12,000 per day
turn time:  6h

exception:  rain, 0%, until spent
exception:  ship crane, 50%, always
exception:  weekend, 0%, until spent, unless used
weekly:     weekend, Sat 12:00 to Mon 08:00
