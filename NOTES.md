# Notes

## Open questions
- **Which rate applies when exceptions overlap?** The spec says that a minute counts once, but not at which rate. The lowest one wins, so two exceptions at 50% leave 50%, and not 25% or nothing.
- **What is one point?** Each unbroken stretch for which just one account asserts something. So if both ends of a shower are disputed, that's two points, and either can be conceded alone.
- **What is a concession measured against?** The account of the side that concedes, with nothing else changed. So each point has two values, which can differ if it affects another point.
- **Can an exception apply only on demurrage?** The spec names only those that stop applying, so a minute never counts for less on demurrage than on laytime. A clause that counts laytime in full but halves demurrage can't be written. Trying it with `100%, until spent` and `50%, always` is accepted, and halves laytime too.
- **Does a holiday that only the accounts record close the office?** Only the contract's `holiday:` dates hold a notice back, even if both accounts record the holiday. Otherwise, conceding a holiday would have to move the clock's start too.
- **Is a period agreed if one side calls it demurrage and the other laytime?** It is if both clocks run at the same rate, and the row shows both labels. The alternative is to list it as disputed.
- **Is "may" enough when more than 14 points might affect each other?** They're all flagged and priced as a group, even if none really affects another. Each further point would double the time to find out.

## What must always hold
1. Each minute counts once, at its applicable rate, however many exceptions overlap.
2. An exception that lapses takes nothing off once the allowance is spent, and one that always applies still does.
3. Identical accounts produce identical charges and no dispute, however their lines are ordered, divided or commented. A side's charge depends only on its own account and the contract.
4. Every minute of the call is in exactly one agreed or disputed period, and a side's periods add up to its time counted.
5. The value of a point is what the charge really moves by when that point alone is conceded. It starts from that side's charge in the summary, and conceding every point arrives at the other side's.
6. Disputes that affect each other are flagged, and their separate values are never presented as a total.
7. A line that can't be understood is refused. It's never skipped or guessed at.

## Other rules
- A period includes the minute at its start and not the one at its end, so a notice at closing time waits until the office next opens.
- A weekly time or a holiday begins and ends when the port's clocks first reach its times, even if they skip or repeat them.
- An account may record a weekly cause or a holiday itself. That's a point only where the contract's calendar doesn't have it, whether during the call or outside it.
- Between the clock's start and completion, time counts whether or not anyone works.
- The minute in which the allowance runs out counts at its laytime rate. Exceptions lapse from the next minute.
- Turn time is elapsed time. It runs through weekends, holidays and rain.
- If an account has several notices, the earliest counts. A side that calls a notice invalid leaves it out, and gives the time from which it accepts one.
- Two notices that start the clock at the same minute aren't a point. The summary shows both.
- A difference is listed as a point even if no money turns on it.
- An account is refused if it completes twice, completes before its notice, or has work after completion.
- An allowance that's given as a cargo and a rate isn't rounded, though it's shown to a hundredth of a minute.
- Each charge is rounded once, to the cent, with a half going up. A concession's value is the difference between two such charges, so points that don't affect each other can still miss the gap between the accounts by a cent or so each.
- Any of Unicode's line breaks ends a line and its comment, including a form feed or a word processor's soft break. Line numbers count only LF, CR and CR LF.
- Names of terms, causes and days ignore case.
- Years run from 1900 to 2999, an allowance or a turn time is at most a century, a daily rate is at most 10,000,000,000, and a loading rate at most 1,000,000,000. These keep the arithmetic exact. So does refusing a fraction such as 1/11: whole percentages and fractions down to tenths all work.
