# Notes

## Open questions
None.

## What must always hold
1. Each minute counts once, at its applicable rate, however many exceptions overlap.
2. An exception that lapses takes nothing off once the allowance is spent, and one that always applies still does. One that says `once spent` takes nothing off until then, and applies from then on.
3. Identical accounts produce identical charges and no dispute, however their lines are ordered, divided or commented. A side's charge depends only on its own account and the contract.
4. Every minute of the call is in exactly one agreed or disputed period, and a side's periods add up to its time counted.
5. The value of a point is what the charge really moves by when that point alone is conceded. It starts from that side's charge in the summary, and conceding every point arrives at the other side's.
6. Disputes that affect each other are flagged, and their separate values are never presented as a total.
7. A line that can't be understood is refused. It's never skipped or guessed at.
8. A settlement's charges are what the clock gives on the accounts as settled, and never a sum of values. A side that concedes just one point or group gets the figure that the report offered for it.
9. With every point settled, there's one charge and no disputed period.
10. Reordering any file's lines never changes what is settled or charged.
11. A `once spent` exception never moves the minute at which an account's allowance is spent, and never changes the charge of an account whose allowance is never spent.
12. No notice and no settlement that's given is dropped without a word.
13. A cause is listed as having no event just when it has an exception, and neither account as given nor the contract's calendar has it.

## Other rules
- Each unbroken stretch for which just one account asserts something is one point. So if both ends of a shower are disputed, that's two points.
- Points are numbered in the order that they start. Of those that start together, the owner's come first, and then they go by name, in code-point order. The name is the one that a settlement uses, in lower case, so the clock's start sorts as `notice`.
- A concession is measured against the account of the side that concedes. So each point has two values, which can differ if it affects another point.
- A period is agreed if both clocks run at the same rate, even if one side calls it demurrage and the other laytime. The row shows both labels.
- Only the contract's `holiday:` dates hold a notice back, even if both accounts record a holiday.
- A period includes the minute at its start and not the one at its end, so a notice at closing time waits until the office next opens.
- A weekly time or a holiday begins and ends when the port's clocks first reach its times, even if they skip or repeat them.
- A range of days with an earlier end means every night, so `Fri-Mon 17:00 to 08:00` is four nights and not a weekend.
- An account may record a weekly cause or a holiday itself. That's a point only where the contract's calendar doesn't have it, whether during the call or outside it.
- Between the clock's start and completion, time counts whether or not anyone works.
- The minute in which the allowance runs out counts at its laytime rate. From the next minute, `until spent` exceptions lapse and `once spent` ones apply. With an allowance of nothing, that's so from the start.
- So under `once spent`, a stoppage that slows the clock by part of a minute can raise the charge, by less than a minute's demurrage. A concession's value then goes to the side that concedes.
- Turn time is elapsed time. It runs through weekends, holidays and rain.
- A side that calls a notice invalid leaves it out, and gives the time from which it accepts one.
- If an account repeats its notice, the report quotes the first of those lines.
- The two sides' notices aren't a point if they start the clock at the same minute. The summary shows both.
- A difference is listed as a point even if no money turns on it.
- An account is refused if it completes twice, completes before its notice, or has work after completion.
- An allowance that's given as a cargo and a rate isn't rounded, though it's shown to a hundredth of a minute.
- Each charge is rounded once, to the cent, with a half going up. A concession's value is the difference between two such charges, so points that don't affect each other can still miss the gap between the accounts by a cent or so each.
- `#` starts a comment even before a number, so `owner concedes: 1 #2 #3` settles only point 1.
- Any of Unicode's line breaks ends a line and its comment, including a form feed or a word processor's soft break. Line numbers count only LF, CR and CR LF.
- Names of terms, causes and days ignore case, by Unicode's default rule, which doesn't pair the Turkish ı with I, or İ with i. The report spells a cause as it's compared, so `Straße` is `strasse`.
- A zone's name has to be in the database's own case. `Etc/GMT` and `Etc/GMT+5` have a slash, so they're accepted, though they have no summer time and the second is five hours behind UTC.
- Years run from 1900 to 2999, an allowance or a turn time is at most a century, a daily rate is at most 10,000,000,000, and a loading rate at most 1,000,000,000. These keep the arithmetic exact. So does refusing a fraction such as 1/11: whole percentages and fractions down to tenths all work.

## Other rules of a settlement
- A line is `owner concedes:`, `customer concedes:` or `split:`, and then numbers, ranges, names or `the rest`, with commas between them. A number outranks a name, a name outranks `the rest`, and a point that nothing chooses stays open under its old number.
- A number is just digits, and a range is two numbers with a hyphen and no spaces. A cause whose name looks like either, or is `the rest`, has to be chosen by its points' numbers.
- A number or a name that matches no point is refused, and so is any choice that's given twice, even on one line or to the same effect. It's no mistake if numbers outrank all of a name's points, or if nothing is left for `the rest`.
- A split allows half of a point's minutes, rounded down, or cuts it at the date and time after `at`, which must be strictly inside it. It allows the later part if the accounts as given, with the contract's calendar, share the fact in the minute after the point and not in the minute before. Otherwise it allows the earlier part. The calendar counts for this even outside the call.
- A split with `at` chooses one point and nothing else. So `split: rain, 9 at 2027-03-04 09:15` is refused.
- Office hours and turn time don't move a settled start. It may come before that side's own notice, or after its completion.
- A settled completion may come before that side's notice or the end of its work. Nothing counts after it, and nothing is refused.
- "Notice given", the quoted lines and the span of the periods are those of the accounts as given. Values, flags and groups are worked out among the open points alone.
