# Two Accounts of Port Time

`port-time` is a command for a maritime lawyer who has two accounts of one ship's call at a port: the shipowner's, and that of the customer whose cargo was loaded. It works out what is owed under each account, finds where they disagree, and says how much money turns on each disagreement.

The contract between the two sides allows a set time for loading. That allowance is called **laytime**. If loading takes longer, the customer pays the owner for the delay, and that payment is **demurrage**. If loading takes less, the owner may have to pay the customer for the time saved, and that payment is **despatch**.

The time is kept on a clock, which starts after the ship gives **notice** that it's ready, and stops when loading is completed. The contract lists **exceptions**, such as rain or a broken crane, that stop the clock or slow it. Many of them no longer apply once the allowance is **spent**, which means that all the laytime has been used. So a small disagreement early in a call can be worth a great deal.

## An example
The program reads three text files. The first has the contract's rules, as in [examples/contract.txt](examples/contract.txt):

    # MV Northern Star, wheat from Rouen
    currency:   USD
    zone:       Europe/Paris
    allowance:  24,000 at 9,000 per day
    demurrage:  24,000 per day
    despatch:   12,000 per day
    turn time:  6h

    exception:  rain, 0%, until spent
    exception:  ship crane, 50%, always
    exception:  weekend, 0%, until spent, unless used
    weekly:     weekend, Sat 12:00 to Mon 08:00

The second is the owner's account, [examples/owner.txt](examples/owner.txt):

    # The master's statement of facts
    2027-03-03 08:00                      notice  # by email
    2027-03-03 15:00 to 2027-03-06 12:00  work
    2027-03-04 10:00 to 13:00             rain    # deck log, page 12
    2027-03-04 12:00 to 16:00             ship crane
    2027-03-08 08:00 to 2027-03-10 18:00  work
    2027-03-08 13:00 to 19:00             rain
    2027-03-10 18:00                      completed

The third is the customer's account, [examples/customer.txt](examples/customer.txt). It has a later notice, two more hours of rain, and a second breakdown of the crane:

    # The terminal's time sheet
    2027-03-03 11:00                      notice  # when the holds were passed
    2027-03-03 15:00 to 2027-03-06 12:00  work
    2027-03-04 08:00 to 13:00             rain    # port weather station
    2027-03-04 12:00 to 16:00             ship crane
    2027-03-08 08:00 to 2027-03-10 18:00  work
    2027-03-08 13:00 to 19:00             rain
    2027-03-10 06:00 to 10:00             ship crane
    2027-03-10 18:00                      completed

From the top of this project, build the program and run it on those files:

    stet build
    tmp/main examples/contract.txt examples/owner.txt examples/customer.txt

The report begins with the **charge** under each account:

    The two accounts
    ================
                       Owner                     Customer
    Notice given       2027-03-03 08:00          2027-03-03 11:00
    Clock starts       2027-03-03 14:00          2027-03-03 17:00
    Allowance spent    2027-03-06 10:30          2027-03-08 11:30
    Loading completed  2027-03-10 18:00          2027-03-10 18:00
    Time allowed       64h 00m                   64h 00m
    Time counted       167h 30m                  116h 30m
    Balance            103h 30m over             52h 30m over
    Charge             USD 103,500.00 demurrage  USD 52,500.00 demurrage

    The two charges are USD 51,000.00 apart.

Next it lists the periods on which the two clocks agree, and those on which they don't. Then it gives each disagreement, which it calls a **point**. This is the second of three:

    2. Only the customer records rain, 2027-03-04 08:00 to 10:00 (2h 00m)
       Owner, line 4:             2027-03-04 10:00 to 13:00 rain # deck log, page 12
       Customer, line 4:          2027-03-04 08:00 to 13:00 rain # port weather station
       If the owner concedes:     USD 46,000.00 to the customer, making it USD 57,500.00 demurrage
       If the customer concedes:  USD 2,000.00 to the owner, making it USD 54,500.00 demurrage
       DON'T ADD:                 its value depends on point 1 (group 1)

A side **concedes** a point by taking the other's word on it. These two hours of rain would cost the owner USD 46,000, because they push the end of its allowance past a weekend, which then doesn't count. The customer's allowance lasts past the weekend either way, so the same point would cost it only USD 2,000.

The last line is a **flag**. Point 1, the later notice, would cost the owner USD 47,000 because of the same weekend, and the weekend can only be lost once. So the two values mustn't be added, and the report ends by pricing both points together:

    Group 1: points 1 and 2
       If the owner concedes:     USD 49,000.00 to the customer, making it USD 54,500.00 demurrage
       If the customer concedes:  USD 49,000.00 to the owner, making it USD 101,500.00 demurrage

The whole report is in [examples/report.txt](examples/report.txt).

## The command
    tmp/main CONTRACT OWNER CUSTOMER [--settle FILE]

Add `--settle FILE` to [price a settlement](#a-settlement). Put the whole settlement in one file, since a second `--settle` is a wrong command line, even if it names the same file.

The program exits with 0 after a report, 1 for a mistake in a file, 2 for a wrong command line or a file that can't be read, and 3 if the report couldn't be written.

## The contract
The contract is a text file with one term on each line. `#` starts a comment. The first three terms are required, and the last four may be repeated.

| Line | Meaning |
|-|-|
| `currency: USD` | The label for amounts, which have two decimal places. |
| `allowance: 2d 4h 30m` | The laytime. It can also be a cargo and a rate, as in `24,000 at 9,000 per day`. |
| `demurrage: 24,000 per day` | What the customer pays, pro rata, for time counted beyond the allowance. |
| `despatch: 12,000 per day` | What the owner pays for allowance that's left over. Without it, nothing. |
| `zone: Europe/Paris` | The port's time zone: `UTC`, or a known name with a slash. Any other is refused, including `GMT`, `EST`, `CET` and `Singapore`. Without it, the clocks never change. |
| `turn time: 6h` | How long after the notice takes effect the clock starts. Without it, at once. |
| `early work: 50%` | What work counts for before the clock starts. Without it, nothing. |
| `exception: rain, 0%, until spent` | A cause that you name, what its time counts for (a percentage, or a fraction such as `2/3`), and whether that holds `until spent`, `once spent` or `always`. Add `, unless used` if work lifts it. |
| `weekly: weekend, Sat 12:00 to Mon 08:00` | A cause that recurs in both accounts. `Mon-Fri 22:00 to 06:00` works too. It needs its `exception:` line. |
| `holiday: 2027-03-29` | A whole day with the cause `holiday`, in both accounts. It needs that `exception:` line. |
| `office hours: Mon-Fri 08:00 to 17:00` | A notice that's given at another time, or on one of the contract's `holiday:` dates, takes effect when the office next opens. |

Name the zone after a place. `Etc/GMT` and `Etc/GMT+5` have a slash, so they're accepted, but they have no summer time, and the second is five hours behind UTC, not ahead.

Thousands take a comma. So a cargo or a loading rate such as `24.000`, which could be read either way, is refused. That's any figure with one to three digits, the first not 0, then a point and exactly three digits. `0.125`, `24.5`, `1234.567` and `24,000.500` are all decimals. For 950.255 tonnes, give both figures in kilograms, as in `950,255 at 9,000,000 per day`.

Where exceptions overlap, the lowest rate applies. So a cause can have two lines, such as `0%, until spent` and `50%, always`, to count as nothing on laytime and as half on demurrage.

For full laytime with half demurrage, write:

    exception: storm, 50%, once spent

That takes nothing off while any allowance is left, and applies from the first minute that begins with none. If the allowance is spent at 08:00, a storm from 04:00 to 14:00 is shown like this, and its six hours on demurrage add three to the time counted:

    2027-03-02 04:00 to 08:00              4h 00m  100% laytime, despite storm  the same
    2027-03-02 08:00 to 14:00              6h 00m  50% demurrage, storm         the same

## An account
An account is a text file with one event on each line, in any order, in the port's local time. A comment is quoted in the report, so it's a good place for the source.

    2027-03-03 08:00                      notice  # by email
    2027-03-03 15:00 to 2027-03-06 12:00  work
    2027-03-04 10:00 to 13:00             rain    # deck log, page 12
    2027-03-10 18:00                      completed

An account needs a `notice` and a `completed`. Any other event is `work`, or a cause that the contract names. To record a cause that doesn't stop the clock, give it `100%`. In an hour that the clocks repeat, add the offset, as in `02:30+01:00`.

Give the one notice that this side relies on, and make any others comments. An account with notices at different minutes is refused, even if they'd start the clock together, and the message names the first line that differs from one above it. A notice may be repeated at the same minute. Repeating any other event changes no figure, but a second `completed` line is refused.

## Reading the report
- A line under the two charges, such as **`Exceptions with no event: rian, strike`**, lists each cause on an `exception:` line that neither account records at any time, even outside the call. That may be right, or the cause may be misspelled, so that its clause does nothing. A cause with a `weekly:` line isn't listed, and nor is `holiday` if the contract has a `holiday:` date. Each is given once, in lower case and in the contract's order, whatever its share. With none, there's no line, and a settlement never changes it.
- A period is **agreed** if it adds the same to both clocks, and **disputed** if it doesn't. Agreed facts can give a disputed period, when just one side's allowance is spent.
- Events of one kind are paired where they overlap. Each unbroken stretch that only one account has is a **point**. It's shown with the lines behind it, and with what each side's charge becomes if it concedes that point alone. Two notices that start the clock at the same minute aren't a point, and nor is anything that the contract's calendar already gives both sides.
- A point is flagged **DON'T ADD** if its value can depend on who wins another, even if that only shows once other points are conceded. Each such group is priced by running the clock again. Values are never totalled.
- If more than 14 points might affect each other, there are too many combinations to try. They're all flagged, and the report says "may".

## A settlement
A settlement is a text file that says how some of the points are settled. Comments, line breaks, case and times work as in the other files.

    owner concedes: 1, 4-7, ship crane
    customer concedes: the rest
    split: rain, notice
    split: 9 at 2027-03-04 09:15

- A **number** is a point's number in the report without `--settle`, and `4-7` includes both ends. A **name** means every point about that cause, or about `work`, `completed` or `notice` (the clock's start), whoever asserts it. A number outranks a name, and **the rest** is every point that nothing else chooses. Any other point stays open.
- A side that **concedes** takes the other's word on the point.
- A **split** allows what's asserted, in both accounts, for half the point's minutes, rounded down. That's the later part if both sides have the fact in the minute after the point but not in the minute before, and otherwise the earlier part. To cut somewhere else, give the point's number alone, with `at` and a time inside it.
- The file is refused if a number or a name matches no point, a range runs backward, or a number, a name or `the rest` is given twice.

In [examples/settlement.txt](examples/settlement.txt), the owner concedes the notice and the customer the crane:

    tmp/main examples/contract.txt examples/owner.txt examples/customer.txt --settle examples/settlement.txt

That prints [examples/settled.txt](examples/settled.txt), which begins:

    Settlement
    ==========
    1. The customer says that the clock hadn't started, 2027-03-03 14:00 to 17:00 (3h 00m)
       Line 1: the owner concedes
    3. Only the customer records ship crane, 2027-03-10 06:00 to 10:00 (4h 00m)
       Line 2: the customer concedes

    Owner's charge:     USD 47,000.00 to the customer, making it USD 56,500.00 demurrage
    Customer's charge:  USD 2,000.00 to the owner, making it USD 54,500.00 demurrage

The usual report follows, for the accounts as settled. It lists just the open points, under their old numbers, and values and flags them afresh. So the rain that was worth USD 46,000 is now worth USD 2,000.

## Limits
- **The time zones are built in.** If a country changes its rules for the clocks, calls there can be an hour out, with no warning, until the program is built again with newer data.
- **A long call with many linked points every day can be slow.** With 14 points that affect each other on every day, a call of 30 days took about a second, 90 days took 8 seconds, and a year took two minutes.

## What's proved
A proof covers every contract and every pair of accounts, in any run that doesn't crash. The proofs start once the files have been read, and stop before the figures are put into words.

**The clock and the charge**
- The time counted is what you'd get by going through the account and the contract's calendar a minute at a time. Each minute counts once, at the lowest rate that applies to it.
- The allowance is spent from the first minute that begins with none left.
- An `until spent` exception applies only before that minute, a `once spent` one only from then on, and an `always` one throughout. Nothing else lifts an exception, except work if it says `unless used`.
- Adding, changing or removing `once spent` exceptions never moves that minute, and never changes the charge of an account whose allowance is never spent.
- A charge is the daily rate, pro rata, to the nearest cent. An allowance that's a cargo over a loading rate isn't rounded first. A customer who stays within the allowance never pays.

**The calendar**
- The charges, the periods and the points all count the same weekly times and holidays, wherever the call begins and ends.
- The time at which a notice takes effect is the first minute, from then on, that the office is open.
- A cause is found to have no event just if it has an exception, no event in either account, and no `weekly:` line or `holiday:` date. So neither clock ever meets it.

**Periods and points**
- The periods follow one another with no gap or overlap, and a side's periods add up to its time counted. Each has the rate at which that side's clock runs, and is agreed just if the two rates are equal.
- Every difference about the clock's start, completion, work or a cause is in exactly one point. A point is an unbroken stretch of one difference, and has nothing else.
- Accounts that say the same of every minute have the same charge, whichever side gives them and whatever the other side says. Side by side, they have no disputed period and no point. That includes accounts whose events are the same but reordered or repeated.

**Concessions and settlements**
- The figure for conceding a point or a group is that side's charge, with the other side's word taken on just those points. It's measured from that side's own charge, and conceding every point arrives at the other side's.
- In a settled point, both accounts have just what the concession or the split allows, and nothing else in them changes. Just the open points are left in dispute, and all of the above holds for the accounts as settled.
- A side that concedes one point or group, with nothing else settled, gets the figure that was offered for it, and the other side's charge doesn't move.
- With every point settled, there's one charge and no disputed period.

## What's only tested
These are tested on examples, and most of them on generated calls too, whose reports are compared with those of a separate slow model.

- **Reading the files** is only tested. That covers comments, line breaks, figures, time zones, each refusal, and that no line of an account is dropped. It also covers starting an account's clock from its notice, and that the order of a file's lines changes nothing that's settled or charged.
- **Laying out the calendar** is only tested. That means which days a weekly time or the office's hours fall on, and turning a day's local times into minutes.
- **The DON'T ADD flags** are only tested, and so is which points make up a group.
- **Choosing a settlement's points** is only tested. That means which line settles which point.
- **What the report prints** is only tested. That covers its layout, the points' numbers, which point each value and flag is printed under, the times, causes and lines that it names, and that it never prints a sum of values. It also covers the order of the exceptions with no event, that none is repeated, and that they go by the accounts as given.
- **The command line and the exit codes** are only tested.

## What's checked on every run
The program stops if a number would overflow, an index is out of range, or a split's time is outside its point. It also stops if a weekly time doesn't lie between a day before its date and eight days after it, in UTC. The proofs about the calendar rely on that last check.

## Finding your way in the code
Each module in src/ begins by saying what it's for. A run goes through them in this order:

| Step | Modules |
|-|-|
| Read the files | `contract`, `account` and `settlement_file`, which share `lines` |
| Run each side's clock | `port_call`, `timeline`, `timekeeping`, `clock`, `counting` and `money` |
| Apply any settlement | `settlement` |
| Find the periods, points, values and flags | `periods`, `disputes`, `interactions` and `findings` |
| Print the report | `report` |

The claims stand beside the code, and their longer proofs are in src/proofs/. The claims about an account's time all rest on the definition in src/diaries.stet. [NOTES.md](NOTES.md) has the rules that must always hold, and the finer ones that this page leaves out.

| To test | Add to |
|-|-|
| a rule | the `.tests` file beside the module that has the rule, starting from the small contract and accounts in src/samples.tests |
| what the whole command prints | the file for that subject in src/cases/, with any whole report in src/cases/golden/ |
| the command line or an exit code | src/main.tests |
| a rule on generated calls | the slow models in src/models/, which common.tests there introduces |
| the built program on a very large call | test/large.sh |

To check a change, run `stet prove --thorough`, and then `stet test --thorough --scripts`.
