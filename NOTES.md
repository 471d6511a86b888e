# Notes

## Open questions
- **Two subscriptions to one journal at one publisher, and only one has a waiting period.** A waiting period is taken as a term of its own subscription. So an issue that the other one promises today is checked, and can be complained about. Otherwise a back-file deal would hide every fault in the current subscription.
- **When does a waiting period end?** Agreements count in different ways, so the later reading is used: `P6M` withholds the current month and the six before it, and `P1Y` is `P12M`. A wall that counts whole calendar years and leaves out the current one has to be written with one year more.
- **When does another subscription "fill" a gap?** Only when that very issue was requested from the other publisher, and opened. A promise isn't enough, since broken promises are what the program looks for.

## Rules that must always hold
1. An issue is called closed only after an explicit refusal while the site was otherwise working. An outage never becomes a complaint.
2. An issue inside its waiting period, or one that we don't pay for, is never reported as missing.
3. I can always tell which issues were tested. Any other is only inferred between two tested issues that agree.
4. Each change between open and closed issues is narrowed down to two neighbors.
5. No publisher is asked faster than its limit allows, or during a pause that it asked for.
6. A gap is left off the complaint list only if I ask for that, and only if readers can really get the issue elsewhere.
7. What couldn't be checked is said to be unchecked, and never passes for open.
