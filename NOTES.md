# Notes

## Rules that must always hold
1. A cleaning counts as evidence only when the plant's receipt agrees with its truckload.
2. Nobody is granted, or keeps, an exception longer than the whole days that their trap needs to reach the limit at its fastest credible rate.
3. A blockage holds up only the restaurants that drain through it.
4. Nothing is granted without an inspector's recommendation, an engineer's review of each recent blockage downstream, and a supervisor's decision. Nothing is recommended or granted without two clear periods that began in the last 730 days and didn't end over the limit, and nothing is granted to an overdue trap.
5. An exception is confirmed, and stays so, only while credible cleanings after its grant show that the longer interval was really tried. Keeping to the previous interval never confirms one.
6. Once the plant has given its receipt, nobody can change the receipt or that truckload's records. No hauler's record keeps out, removes or lowers another hauler's credible reading.
7. A restaurant sees and acts on its own traps only.
8. Every step on a request, and every saved confirmation, revocation or lapse, is in the trap's history once, and nothing else is. An ending that only time brought about names nobody, and is dated when it happened.
9. Only a credible cleaning, or a change in the interval in force, moves a trap's due date.
10. Lateness revokes an exception only after a notice and its full 30 days. No exception outlasts a notice that's missed while it's in force, and none that has ended ever comes back.
11. Only a supervisor cancels a notice, and never one that was answered. A canceled notice stays in the trap's list, with who canceled it and when, and never changes again.
12. An invitation never opens or changes an account that already exists.

## Other rules

### Records and loads
- Any hauler may record a cleaning of any trap. A load has one record of each of its traps, and the layers can't be deeper than the trap.
- All of one hauler's records of a cleaning have to have the same `grease_mm` and the same `solids_mm`, whatever their loads' standing. Each has its own liters.
- A cleaning's layers are the greatest total of grease and solids among its records on confirmed loads. Each load still shows and adds up its own records, and withdrawing it removes only those.
- Dates are days in UTC. A cleaning or a blockage may be from any day from 2000 to today, even from before the trap was registered.

### Evidence
- A period's rate is the layers found at its end over its days. Every period limits the interval by its rate, even one that isn't clear, is old, or ended over the limit.
- Rates never expire: the fastest credible one ever recorded binds, even if it came from a typo. The only way to start afresh is for an inspector to register the trap again, and the old one then stays, with any exception that it has.
- A trap whose layers all measure 0 supports 3,650 days, which is the most that the service takes.

### Blockages
- A blockage is recent for 365 days, and one in a trap's own segment counts. The map as it is on the day decides, and a review holds for one request only.
- A sewer doesn't split: a segment drains into at most one other.

### Requests
- A trap has one open request at a time, and none is made while it's on trial.
- A request, a recommendation and a grant each have to be longer than the interval in force, and no longer than the step before.
- An inspector or an engineer may deny only a request that's waiting for them. A supervisor may deny any open one.
- A grant goes by the interval in force before it to tell whether the trap is overdue, and every other refusal comes first. It replaces the trap's earlier exception.

### Confirming and ending an exception
- A period tests an exception if it ends after the day of the grant, is at least 80% as long as the granted interval, and is longer than the previous interval. It may have begun before the grant, and may be of any age.
- The previous interval is the one that was in force just before the grant. For an earlier release's grant, it's taken to be the trap's standard interval.
- A trial is confirmed once two clear periods test it. It lapses if that hasn't happened within three of its intervals, and a receipt that comes after its last day can't confirm it.
- An exception in force is revoked for the first of these reasons that applies, or by a supervisor at any time:
  - `overdue`: a notice was missed. A trial whose last day is no later than the notice's lapses instead.
  - `faster_buildup`: it's longer than the days to the limit.
  - `over_limit`: a credible cleaning after the day of the grant found the trap over the limit, even if the cleaning was late.
  - `untested`: it's confirmed, but fewer than two periods now test it, clear or not. If an earlier release left it so, its entry in the history has an empty `by`.
- A lapse, or a revocation as `overdue`, shows at once everywhere. It enters the history, at the end, with the trap's next receipt, withdrawn load, request or notice. Its `at` is 00:00 UTC on the first day without the exception, so it may be earlier than the entry before it.

### Due dates and notices
- A trap is due on the day of its latest credible cleaning plus the interval in force today, so it may be overdue as soon as its exception ends. It's current through that day. With no credible cleaning it's never cleaned, and has no due date.
- A notice is open for 30 days after the day that it's served. It's answered as soon as a receipt in that time leaves the trap current, by the interval in force after that receipt, and otherwise it's missed. An answer is final, and no receipt answers a missed notice.
- A notice may be canceled however old it is. It's then never open, missed or answered, and doesn't stand in the way of a new one. If it's canceled by its last day, it revokes nothing.

### Accounts and sizes
- Inviting a name that any account has, ignoring case, gets 409 `taken`, whether or not its owner has joined.
- An account has one role for good. The administrator takes no part in decisions, but is trusted: whoever holds an invitation's or a reset's code can take that account.
- A load has at most 100 records, a hauler 1,000 loads without a receipt, and a trap 1,000 requests. A body may be 64 KiB.
- A `note` is empty if none was given.
