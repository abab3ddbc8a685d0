# Two Accounts of Port Time

`port-time` reconciles a shipowner's and a cargo customer's accounts of a port call. It runs the loading clock under each account, and prints the agreed periods, the disputed periods, and the money that turns on conceding each point.

    stet build
    tmp/main examples/contract.txt examples/owner.txt examples/customer.txt

That prints [examples/report.txt](examples/report.txt). There, two hours of disputed rain cost the owner USD 46,000 to concede, since they push the end of the allowance past a weekend. The disputed notice does the same, so the two are flagged, and priced again as a group.

It exits with 0 after a report, 1 for a mistake in a file, 2 for a wrong command line or a file that can't be read, and 3 if the report couldn't be written.

## The contract
A text file with one term on each line. `#` starts a comment. The first three terms are required, and the last four may be repeated.

| Line | Meaning |
|-|-|
| `currency: USD` | The label for amounts, which have two decimal places. |
| `allowance: 2d 4h 30m` | The laytime. It can also be a cargo and a rate, as in `24,000 at 9,000 per day`. |
| `demurrage: 24,000 per day` | What the customer pays, pro rata, for time counted beyond the allowance. |
| `despatch: 12,000 per day` | What the owner pays for allowance that's left over. Without it, nothing. |
| `zone: Europe/Paris` | The port's time zone. Without it, the clocks never change. |
| `turn time: 6h` | How long after the notice takes effect the clock starts. Without it, at once. |
| `early work: 50%` | What work counts for before the clock starts. Without it, nothing. |
| `exception: rain, 0%, until spent` | A cause that you name, what its time counts for (a percentage, or a fraction such as `2/3`), and whether that holds `until spent` or `always`. Add `, unless used` if work lifts it. |
| `weekly: weekend, Sat 12:00 to Mon 08:00` | A cause that recurs in both accounts. `Mon-Fri 22:00 to 06:00` works too. It needs its `exception:` line. |
| `holiday: 2027-03-29` | A whole day with the cause `holiday`, in both accounts. It needs that `exception:` line. |
| `office hours: Mon-Fri 08:00 to 17:00` | A notice that's given at another time, or on a holiday, takes effect when the office next opens. |

Where exceptions overlap, the lowest rate applies. So a cause can have two lines, such as `0%, until spent` and `50%, always`, to count as nothing on laytime and as half on demurrage.

## An account
A text file with one event on each line, in any order, in the port's local time. A comment is quoted in the report, so it's a good place for the source.

    2027-03-03 08:00                      notice  # by email
    2027-03-03 15:00 to 2027-03-06 12:00  work
    2027-03-04 10:00 to 13:00             rain    # deck log, page 12
    2027-03-10 18:00                      completed

An account needs a `notice` and a `completed`. Any other event is `work`, or a cause that the contract names. To record a cause that doesn't stop the clock, give it `100%`. In an hour that the clocks repeat, add the offset, as in `02:30+01:00`.

## Reading the report
- A period is **agreed** if it adds the same to both clocks, and **disputed** if it doesn't. Agreed facts can give a disputed period, when just one side's allowance is spent.
- Events of one kind are paired where they overlap. Each part that only one account has is a **point**, shown with the lines behind it, and with what each side's charge becomes if it concedes that point alone.
- A point is flagged **DON'T ADD** if its value depends on another, under any way of settling the rest. Each such group is priced by running the clock again. Values are never totalled.
- If more than 14 points might affect each other, there are too many combinations to try. They're all flagged, and the report says "may".

## What's proved, and what's tested
Proved, for any rules and events once they've been read:
- The time counted for an account is what you'd get by going through it a minute at a time, and counting each minute once, at the lowest rate that applies to it.
- An exception that lapses takes nothing off once the allowance is spent, and one that always applies still does.
- A charge is the daily rate, pro rata, to the nearest cent. A customer who stays within the allowance never pays.
- Identical accounts have identical charges, whichever side gives them and whatever the other side says.
- The periods follow one another from the start of the call to its end, with no gap or overlap.

Only tested:
- Against a separate minute-by-minute model, on generated calls: what each period counts for, the pairing, the value of each concession, and which points affect each other.
- By examples: reading the files, time zones, the calendar, when a notice starts the clock, and the report's wording.

Overflow and indexes are checked at run time.
