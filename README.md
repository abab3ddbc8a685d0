# Two Accounts of Port Time

`port-time` reconciles a shipowner's and a cargo customer's accounts of a port call. It runs the loading clock under each account, and prints the agreed periods, the disputed periods, and the money that turns on conceding each point.

    stet build
    tmp/main examples/contract.txt examples/owner.txt examples/customer.txt

That prints [examples/report.txt](examples/report.txt). There, two hours of disputed rain cost the owner USD 46,000 to concede, since they push the end of the allowance past a weekend. The disputed notice does the same, so the two are flagged, and priced again as a group.

Add `--settle FILE` to [price a settlement](#a-settlement). Put the whole settlement in one file, since a second `--settle` is a wrong command line, even if it names the same file.

It exits with 0 after a report, 1 for a mistake in a file, 2 for a wrong command line or a file that can't be read, and 3 if the report couldn't be written.

## The contract
A text file with one term on each line. `#` starts a comment. The first three terms are required, and the last four may be repeated.

| Line | Meaning |
|-|-|
| `currency: USD` | The label for amounts, which have two decimal places. |
| `allowance: 2d 4h 30m` | The laytime. It can also be a cargo and a rate, as in `24,000 at 9,000 per day`. |
| `demurrage: 24,000 per day` | What the customer pays, pro rata, for time counted beyond the allowance. |
| `despatch: 12,000 per day` | What the owner pays for allowance that's left over. Without it, nothing. |
| `zone: Europe/Paris` | The port's time zone: `UTC`, or a known name with a slash. Any other is refused, including `GMT`, `EST`, `CET` and `Singapore`. Without it, the clocks never change. |
| `turn time: 6h` | How long after the notice takes effect the clock starts. Without it, at once. |
| `early work: 50%` | What work counts for before the clock starts. Without it, nothing. |
| `exception: rain, 0%, until spent` | A cause that you name, what its time counts for (a percentage, or a fraction such as `2/3`), and whether that holds `until spent`, `once spent` or `always`. Add `, unless used` if work lifts it. |
| `weekly: weekend, Sat 12:00 to Mon 08:00` | A cause that recurs in both accounts. `Mon-Fri 22:00 to 06:00` works too. It needs its `exception:` line. |
| `holiday: 2027-03-29` | A whole day with the cause `holiday`, in both accounts. It needs that `exception:` line. |
| `office hours: Mon-Fri 08:00 to 17:00` | A notice that's given at another time, or on one of the contract's `holiday:` dates, takes effect when the office next opens. |

Name the zone after a place. `Etc/GMT` and `Etc/GMT+5` have a slash, so they're accepted, but they have no summer time, and the second is five hours behind UTC, not ahead.

Thousands take a comma. So a cargo or a loading rate such as `24.000`, which could be read either way, is refused. That's any figure with one to three digits, the first not 0, then a point and exactly three digits. `0.125`, `24.5`, `1234.567` and `24,000.500` are all decimals. For 950.255 tonnes, give both figures in kilograms, as in `950,255 at 9,000,000 per day`.

Where exceptions overlap, the lowest rate applies. So a cause can have two lines, such as `0%, until spent` and `50%, always`, to count as nothing on laytime and as half on demurrage.

For full laytime with half demurrage, write:

    exception: storm, 50%, once spent

That takes nothing off while any allowance is left, and applies from the first minute that begins with none. If the allowance is spent at 08:00, a storm from 04:00 to 14:00 is shown like this, and its six hours on demurrage add three to the time counted:

    2027-03-02 04:00 to 08:00              4h 00m  100% laytime, despite storm  the same
    2027-03-02 08:00 to 14:00              6h 00m  50% demurrage, storm         the same

## An account
A text file with one event on each line, in any order, in the port's local time. A comment is quoted in the report, so it's a good place for the source.

    2027-03-03 08:00                      notice  # by email
    2027-03-03 15:00 to 2027-03-06 12:00  work
    2027-03-04 10:00 to 13:00             rain    # deck log, page 12
    2027-03-10 18:00                      completed

An account needs a `notice` and a `completed`. Any other event is `work`, or a cause that the contract names. To record a cause that doesn't stop the clock, give it `100%`. In an hour that the clocks repeat, add the offset, as in `02:30+01:00`.

Give the one notice that this side relies on, and make any others comments. An account with notices at different minutes is refused, even if they'd start the clock together, and the message names the first line that differs from one above it. A notice may be repeated at the same minute.

## Reading the report
- A line under the two charges, such as **`Exceptions with no event: rian, strike`**, lists each cause on an `exception:` line that neither account records at any time, even outside the call. That may be right, or the cause may be misspelled, so that its clause does nothing. A cause with a `weekly:` line isn't listed, and nor is `holiday` if the contract has a `holiday:` date. Each is given once, in lower case and in the contract's order, whatever its share. With none, there's no line, and a settlement never changes it.
- A period is **agreed** if it adds the same to both clocks, and **disputed** if it doesn't. Agreed facts can give a disputed period, when just one side's allowance is spent.
- Events of one kind are paired where they overlap. Each part that only one account has is a **point**, shown with the lines behind it, and with what each side's charge becomes if it concedes that point alone.
- A point is flagged **DON'T ADD** if its value depends on another, for any way in which the rest might be won. Each such group is priced by running the clock again. Values are never totalled.
- If more than 14 points might affect each other, there are too many combinations to try. They're all flagged, and the report says "may".

## A settlement
A text file that says how some of the points are settled. Comments, line breaks, case and times work as in the other files.

    owner concedes: 1, 4-7, ship crane
    customer concedes: the rest
    split: rain, notice
    split: 9 at 2027-03-04 09:15

- A **number** is a point's number in the report without `--settle`, and `4-7` includes both ends. A **name** means every point about that cause, or about `work`, `completed` or `notice` (the clock's start), whoever asserts it. A number outranks a name, and **the rest** is every point that nothing else chooses. Any other point stays open.
- A side that **concedes** takes the other's word on the point.
- A **split** allows what's asserted, in both accounts, for half the point's minutes, rounded down. That's the later part if both sides have the fact in the minute after the point but not in the minute before, and otherwise the earlier part. To cut somewhere else, give the point's number alone, with `at` and a time inside it.
- The file is refused if a number or a name matches no point, a range runs backward, or a number, a name or `the rest` is given twice.

In [examples/settlement.txt](examples/settlement.txt), the owner concedes the notice and the customer the crane:

    tmp/main examples/contract.txt examples/owner.txt examples/customer.txt --settle examples/settlement.txt

That prints [examples/settled.txt](examples/settled.txt), which begins:

    Settlement
    ==========
    1. The customer says that the clock hadn't started, 2027-03-03 14:00 to 17:00 (3h 00m)
       Line 1: the owner concedes
    3. Only the customer records ship crane, 2027-03-10 06:00 to 10:00 (4h 00m)
       Line 2: the customer concedes

    Owner's charge:     USD 47,000.00 to the customer, making it USD 56,500.00 demurrage
    Customer's charge:  USD 2,000.00 to the owner, making it USD 54,500.00 demurrage

The usual report follows, for the accounts as settled. It lists just the open points, under their old numbers, and values and flags them afresh. So the rain that was worth USD 46,000 is now worth USD 2,000.

## Limits
- **The time zones are built in.** If a country changes its rules for the clocks, calls there can be an hour out, with no warning, until the program is built again with newer data.
- **A long call with many linked points every day can be slow.** With 14 points that affect each other on every day, a call of 30 days took about a second, 90 days took 8 seconds, and a year took two minutes.

## What's proved, and what's tested
The proofs start once the files have been read, and stop before the figures are put into words. So reading your lines and printing the report are only tested. The proofs hold for any contract and events, in any run that doesn't crash.

Proved:
- **Time counted.** It's what you'd get by going through the account and the contract's calendar a minute at a time, and counting each minute once, at the lowest rate that applies to it.
- **Exceptions.** The allowance is spent from the first minute that begins with none left. An `until spent` exception applies only before that minute, a `once spent` one only from then on, and an `always` one throughout. Nothing else lifts an exception, except work if it says `unless used`.
- **Half demurrage.** Adding, changing or removing `once spent` exceptions never moves the minute at which an account's allowance is spent, and never changes the charge of an account whose allowance is never spent.
- **Charges.** A charge is the daily rate, pro rata, to the nearest cent. An allowance that's a cargo over a loading rate isn't rounded first. A customer who stays within the allowance never pays.
- **Identical accounts.** Accounts that say the same of every minute have the same charge, whichever side gives them and whatever the other side says. Side by side, they have no disputed period and no point. Reordering or repeating events makes no difference, though a second `completed` line is refused. That comments make no difference is only tested.
- **Periods.** They follow one another with no gap or overlap, and a side's periods add up to its time counted. Each has the rate at which that side's clock runs in every one of its minutes, and is agreed just if the two rates are equal.
- **Points.** Every difference about the clock's start, completion, work or a cause is in exactly one point. A point is an unbroken stretch of one difference, and has nothing else. Two notices that start the clock at the same minute aren't a difference, and nor is anything that the contract's calendar already gives both sides.
- **Concessions.** The figure for a point or a group is the charge of that side's account, counted a minute at a time, with the other side's word taken on just those points. It's measured from that side's charge in the summary, and conceding every point arrives at the other side's.
- **The calendar.** The summary, the periods and the points all count the same weekly times and holidays, wherever the call begins and ends. A notice takes effect in the first minute from then on that the office is open. Which days a weekly time or the office's hours fall on, and turning a day's local times into minutes, are only tested.
- **Exceptions with no event.** A cause is found to have no event just if it has an exception, no event in either account, and no `weekly:` line or `holiday:` date. So neither clock ever meets it. The list's order, that it has no repeats, and that it goes by the accounts as given are only tested.
- **Settlements.** In a settled point, both accounts have just what the concession or the split allows, and nothing else in them changes. What's left in dispute is just the open points. All of the above holds for the accounts as settled, so their charges are the clock's. Which line chooses which point is only tested.
- **Offers.** A side that concedes one point or group, with nothing else settled, gets the figure that was offered for it, and the other side's charge doesn't move. With every point settled, there's one charge and no disputed period.

Only tested:
- **The DON'T ADD flags,** and which points make up a group. They're compared with a separate slow model, on generated calls that have weekly times, holidays, office hours and seven changes of the clocks.
- **What the report says,** with or without a settlement, in the same way. That covers the points' order and numbers, which point each value and flag is printed under, the causes and lines that are named, the start and completion that are shown, and that no sum is printed.
- **Reading the files,** on generated calls and by examples. That covers comments, line breaks, figures that could be read two ways, time zones, that no line of an account is dropped, refusing notices at different minutes, and starting the clock from the notice.
- **The order of a file's lines.** On generated calls, it changes nothing that's settled or charged.
- **Mistakes and layout.** Examples cover refusing a line that can't be understood, the exit codes and the report's layout.

Checked on every run, which stops if a check fails: that no number overflows, that no index is out of range, that a split's time is inside its point, and that each weekly time lies between a day before its date and eight days after it, in UTC. The calendar's proof relies on that last check.
