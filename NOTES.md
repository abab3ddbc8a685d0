# Notes

## Open questions
- **Which rate applies when exceptions overlap?** The spec says that a minute counts once, but not at which rate. The lowest one wins, so two exceptions at 50% leave 50%, and not 25% or nothing.
- **What is one point?** Each unbroken stretch for which just one account asserts something. So if both ends of a shower are disputed, that's two points, and either can be conceded alone.
- **What is a concession measured against?** The account of the side that concedes, with nothing else changed. So each point has two values, which can differ if it affects another point.

## What must always hold
1. Each minute counts once, at its applicable rate, however many exceptions overlap.
2. An exception that lapses takes nothing off once the allowance is spent, and one that always applies still does.
3. Identical accounts produce identical charges, and a side's charge depends only on its own account and the contract.
4. Every minute of the call is in exactly one agreed or disputed period.
5. The value of a point is what the charge really moves by when that point alone is conceded.
6. Disputes that affect each other are flagged, and their separate values are never presented as a total.
7. A line that can't be understood is refused. It's never skipped or guessed at.
