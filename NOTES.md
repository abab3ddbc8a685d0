# Notes

## Open questions
None.

## What must always hold
1. Each minute counts once, at its applicable rate, however many exceptions overlap.
2. An `until spent` exception takes nothing off once the allowance is spent, and an `always` one still does. A `once spent` one takes nothing off until then, and applies from then on. So it never moves the minute at which the allowance is spent, and never changes the charge of an account whose allowance is never spent.
3. A side's charge depends only on its own account and the contract. Identical accounts produce identical charges and no dispute, however their lines are divided or commented. Reordering any file's lines never changes what is settled or charged.
4. Every minute of the call is in exactly one agreed or disputed period, and a side's periods add up to its time counted.
5. Every value, and every charge after a settlement, is what the clock gives on the changed account. A point's value starts from that side's charge in the summary, and conceding every point arrives at the other side's. A side that concedes just one point or group gets the figure that the report offered for it. With every point settled, there's one charge and no disputed period.
6. Disputes that affect each other are flagged, and their separate values are never presented as a total.
7. Nothing that's given is skipped, guessed at or dropped without a word, whether it's a line that can't be understood, a notice or a settlement.
8. A cause is listed as having no event just when it has an exception, and neither account as given nor the contract's calendar has it.

## Other rules
### The files
- `#` starts a comment even before a number. So `owner concedes: 1 #2 #3` settles only point 1, and `crane #1` and `crane #2` are the same cause.
- Any of Unicode's line breaks ends a line and its comment, including a form feed or a word processor's soft break. Line numbers count only LF, CR and CR LF.
- Names of terms, causes and days ignore case, by Unicode's default rule, which doesn't pair the Turkish ı with I, or İ with i. The report spells a cause as it's compared, so `Straße` is `strasse`.
- A zone's name has to be in the database's own case.
- Years run from 1900 to 2999, an allowance or a turn time is at most a century, a daily rate is at most 10,000,000,000, and a loading rate at most 1,000,000,000. These keep the arithmetic exact. So does refusing a fraction such as 1/11: whole percentages and fractions down to tenths all work.
- An account is refused if it completes before its notice, or has work after completion.
- A side that calls a notice invalid leaves it out, and gives the time from which it accepts one.

### The calendar
- A period includes the minute at its start and not the one at its end, so a notice at closing time waits until the office next opens.
- A holiday that only the accounts record doesn't hold a notice back.
- A weekly time or a holiday begins and ends when the port's clocks first reach its times, even if they skip or repeat them.
- A range of days with an earlier end means every night, so `Fri-Mon 17:00 to 08:00` is four nights and not a weekend.

### The clock and the charge
- Turn time is elapsed time. It runs through weekends, holidays and rain.
- Between the clock's start and completion, time counts whether or not anyone works.
- The minute in which the allowance runs out counts at its laytime rate. So under `once spent`, a stoppage that slows the clock by part of a minute can raise the charge, by less than a minute's demurrage. A concession's value then goes to the side that concedes.
- An allowance of nothing is spent from the start.
- An allowance that's given as a cargo and a rate is shown to a hundredth of a minute.
- Each charge is rounded once, with half a cent going up. A concession's value is the difference between two such charges, so points that don't affect each other can still miss the gap between the accounts by a cent or so each.

### The report
- A period can be agreed though one side calls it demurrage and the other laytime. The row shows both labels.
- A difference is a point even if no money turns on it. If both ends of a shower are disputed, that's two points.
- An account may record a weekly cause or a holiday itself. Where the contract's calendar doesn't have it, that's a point, even outside the call.
- Points are numbered in the order that they start. Of those that start together, the owner's come first, and then they go by name, in code-point order. The name is the one that a settlement uses, in lower case, so the clock's start sorts as `notice`.
- The summary shows both sides' notices, even if they aren't a point. If an account repeats its notice, the report quotes the first of those lines.

### A settlement
- A number is just digits, and a range is two numbers with a hyphen and no spaces. A cause whose name looks like either, or is `the rest`, has to be chosen by its points' numbers.
- A choice that's given twice is refused even on one line, or to the same effect. It's no mistake if numbers outrank all of a name's points, or if nothing is left for `the rest`.
- The time after `at` can't be either end of the point.
- Which part a split allows goes by the accounts as given, with the contract's calendar, even outside the call.
- Office hours and turn time don't move a settled start. It may come before that side's own notice, or after its completion.
- A settled completion may come before that side's notice or the end of its work. Nothing counts after it, and nothing is refused.
- "Notice given", the quoted lines and the span of the periods are those of the accounts as given.
