# Reviews
The owner has decided all of the questions below. A second `--settle`, a cargo such as `24.000`, notices at different minutes and a zone such as `GMT` are now refused, and the report lists the exceptions that have no event. The rest stay as built.

## 2027-01-09, at dd461d5 (after `once spent`)
No bug was found.

### What was tried
All of it was on the built program.
- About 90,000 random calls, each with and without a settlement, against a separate minute-by-minute model. They had all three kinds of exception, `unless used`, early work, turn time, weekly times, holidays, allowances by cargo and every way of settling. The charges, points, values and groups' figures all matched. So did the DON'T ADD flags, which were found by trying every settlement on calls of up to 9 points.
- A nightly exception in each of 598 time zones, over 2000-2045 and 2990-2999, against Python's. They matched, apart from 13 names in Canada, Morocco, Western Sahara and Moldova, where Python had older zone data (2025b, against the program's 2026f). 1900-2000 ran in every zone without a crash.
- About 50 odd lines in the three kinds of file: mixed case, no-break spaces, control characters, skipped and repeated hours, huge numbers, and lines cut short or given twice.
- Pipes, a link, a folder, UTF-16, files in the wrong order, the report as an input, and a full disk.
- Large calls. A year of hourly disputed showers took about a second, and an event that lasts from 1900 to 2999 worked.

### For the owner to decide
None of these breaks a rule, and NOTES.md or README.md gives the first three.
1. **Under `once spent`, a customer can pay more for having a stoppage.** Take `allowance: 10h`, `demurrage: 24,000 per day`, `exception: crane, 50%, always` and `exception: storm, 0%, once spent`, with notice at 00:00, a storm from 08:00 and completion at 20:00. Nothing is due. Add `02:00 to 02:01 crane`, and it's USD 8.33 demurrage, with "If the owner concedes: USD 8.33 to the owner". It's always under a minute's demurrage, and follows from the ticket's rule for the minute in which the allowance runs out. Should the report explain it?
2. **A second `--settle` silently replaces the first.** With `owner concedes: 1` in one file and `customer concedes: 3` in another, the examples' report settles only point 3, and exits with 0. Someone who keeps each round of a negotiation in its own file gets the wrong charge. Should it be refused?
3. **A fifteenth point can flag fourteen that don't affect each other.** Take `allowance: 3d`, `rain, 0%, until spent` and `storm, 50%, once spent`, with an agreed storm from the 70th hour to the 100th. Fourteen separate ten-minute showers in the first two days get no flag, and fifteen all get "may depend". That errs on the safe side, but a half-demurrage clause is one more way to reach the limit.
4. **A cargo with a point for its thousands is read as a decimal.** `allowance: 24.000 at 9,000 per day` allows 3.84 minutes, and raises the example owner's charge from USD 103,500 to USD 169,936. The summary's "Time allowed" is the only sign. `demurrage: 24.000 per day` is refused.
5. **Contrived calls can be slow.** With a disputed shift and 13 disputed showers in it every day, under `unless used`, 30 days took 1 s, 90 days 8 s and a year 112 s. Fourteen disputed causes that each last 60 days, over an hourly log, took 47 s. Neither looks like a real call.
6. **The time zones are built in.** If a country changes its clocks, calls there can be an hour out, with no warning, until the program is rebuilt with newer data.

## 2027-01-09, at 722ba34 (a second look)
No bug was found.

### What was tried
All of it was on the built program, and chosen for being where the review above didn't look.
- About 23,000 random calls with 10 to 18 open points, some after a few concessions, against a separate model that tries every settlement. Every flag and value matched, and no point affected one outside its group, even in the 240 calls that say "may". So did the periods' labels, the points named under "At issue" and the quoted lines.
- Events and splits across 33,614 changes of the clocks in 598 zones, 1901-2024, against Python's. In 561 zones every time was read, priced and printed back as expected. Of the rest, two are Moldova's, as above, and 35 first differ before 1993. That looks like Python's different zone data, but there was no third source to check.
- 60,000 sets of the example files with small random damage, and each example file cut short at every byte. None crashed or hung, and each refusal of a damaged file was one line that named the file.
- Causes in Greek, Turkish and Chinese, and ones that look like the files' own words. Two calls in one account, accounts of different calls, Windows-1252, and wrong command lines.
- A month of lorry loads that the accounts time a minute apart (10,798 points) took 1 s, and a month logged by the minute with 14 points took 2 s.

### For the owner to decide
The six above are still open, and these are new. The figures are for the files in examples/. Apart from the refusal in 5, each exits with 0 and no warning.
1. **A misspelled cause on a second `exception:` line is ignored.** Add `exception: rain, 50%, once spent`, and the owner's charge is USD 100,500. Write `rian`, and it stays at USD 103,500. Accounts are checked for such slips, but the contract isn't. Should the report list the exceptions that nothing used?
2. **A later notice is dropped without a word.** Let both accounts give the notices at 08:00 and at 11:00, with the customer's first marked `# rejected`. The notice is no longer a point, though it was worth USD 47,000, and the 11:00 notice is shown nowhere. NOTES.md says to leave a rejected notice out, but README.md's section on accounts doesn't.
3. **A range of days with an earlier end means every night.** `weekly: weekend, Fri-Mon 17:00 to 08:00` is four nights, and charges the customer USD 96,500, where `Fri 17:00 to Mon 08:00` gives USD 52,500. Likewise, `office hours: Mon-Fri 08:00 to 05:00`, meant as 5 pm, takes a notice at 20:00. Should the report say how it read the calendar?
4. **`#` before a number starts a comment.** `owner concedes: 1 #2 #3` settles only point 1, and leaves the owner's charge at USD 56,500, not USD 52,500. In an account, `crane #1` and `crane #2` are the same cause.
5. **Ignoring case doesn't work for the Turkish ı and İ.** If the contract names `fırtına`, an account's `FIRTINA` is refused with exit 1, and on a second `exception:` line it's ignored, as in 1. That's Unicode's default rule, but NOTES.md says only that names ignore case.
6. **`zone: EST` and `zone: GMT` have no summer time, though `CET` has.** A call from 2027-03-12 to 2027-03-30 counts an hour more than under `America/New_York` or `Europe/London`, which is USD 1,000 at the examples' rate. The report doesn't name the zone.
