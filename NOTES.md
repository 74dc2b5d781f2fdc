# Notes

## Rules that must always hold
1. A cleaning counts as evidence only when the plant's receipt agrees with its truckload.
2. Nobody is granted, or keeps, an exception longer than the whole days that their trap needs to reach the limit at its fastest credible rate.
3. A blockage holds up only the restaurants that drain through it.
4. Nothing is granted without an inspector's recommendation, an engineer's review of each recent blockage downstream, and a supervisor's decision.
5. A trial is confirmed only by measurements made after it was granted.
6. Once the plant has given its receipt, nobody can change the receipt or the cleanings on that truckload.
7. A restaurant sees and acts on its own traps only.
8. Every step on a request, and every saved confirmation, revocation or lapse, is in the trap's history once, and nothing else is.
9. No hauler's record keeps out, removes or lowers another hauler's credible reading.
10. Nothing is recommended or granted without two clear periods that began in the last 730 days and didn't end over the limit.
11. An exception stays confirmed only while its credible cleanings show that the longer interval was really tried. Keeping to the old interval never confirms one.
12. Only a credible cleaning, or a change in the interval in force, moves a trap's due date.
13. Lateness revokes an exception only after a notice and its full 30 days. No exception outlasts a notice that's missed while it's in force, and none that has ended ever comes back.
14. Nothing is granted to an overdue trap.
15. Only a supervisor cancels a notice, and never one that was answered.
16. A canceled notice stays in the trap's list, with who canceled it and when, and never changes again.
17. An invitation never opens or changes an account that already exists.
18. The history never names anyone for an ending that only time brought about, and dates it when it happened.

## Other rules
- Grease and solids together may fill 25% of a trap's depth.
- A hauler's total may be off by 5% of the plant's figure, either way.
- A blockage counts for 365 days. A new one doesn't suspend the exceptions upstream, but staff can list those traps, and a supervisor can revoke.
- A sewer doesn't split: a segment drains into at most one other.
- A period runs from one credible cleaning to the next. It's clear if no doubtful cleaning is inside it, which is a day that has records but none on a confirmed load.
- Supportable days, a recommendation and a grant need two clear periods that each began at most 730 days before today, and ended at or under the limit. Other periods are still listed, may be clear, and limit the interval by their rates. An exception that an earlier release granted on periods over the limit stays. Age alone never ends an exception, and plays no part in confirming one.
- Rates never expire: the fastest credible one ever recorded binds, even if it came from a typo, and a mistyped receipt stays. The only way to start afresh is for an inspector to register the trap again, and the old one then stays, with any exception that it has.
- Only staff's judgment sets a longest interval. A trap whose layers all measure 0 supports 3,650 days, which is the most that the service takes.
- A trial is confirmed by two clear periods that end after the day of the grant, each at least 80% as long as the granted interval, and longer than the interval that was in force just before the grant. For an earlier release's grant, that's taken to be the trap's standard interval. The first may have begun before the grant. A trial that isn't confirmed within three intervals lapses.
- When a receipt leaves a confirmed exception with fewer than two periods that end after the day of the grant and are that long, clear or not, it's revoked as `untested`. `faster_buildup` and then `over_limit` come first where they also apply. An open request stays open, and the restaurant may ask again.
- When the service starts, it revokes as `untested` any such confirmation that an earlier release left. The history's entry has an empty `by`.
- A trap is due on the day of its latest credible cleaning plus the interval in force today, so it may be overdue as soon as its exception ends. It's current through that day. With no credible cleaning it's never cleaned, and has no due date.
- An inspector may serve a notice on a trap that isn't current and has no open notice. It's open for 30 days after the day that it's served. It's answered as soon as a receipt in that time leaves the trap current, by the interval in force after that receipt, and otherwise it's missed. An answer is final, and no receipt answers a missed notice.
- A supervisor may cancel any notice that's open or missed, however old. It's then never open, missed or answered, and doesn't stand in the way of a new one. Notices and cancellations aren't in the history.
- A notice's or a cancellation's `note` is empty if none was given, as in the history.
- Missing a notice revokes the exception then in force as `overdue`, before whatever a later receipt finds. An unconfirmed trial whose last day is no later than the notice's lapses instead. Without a notice, a confirmed exception doesn't end because credible cleanings stop coming.
- A notice that's canceled by its last day revokes nothing. Canceling it later doesn't undo a revocation, even one that has yet to enter the history, and the restaurant has to ask again.
- A grant goes by the interval in force before it to tell whether the trap is overdue, and every other refusal comes first. An overdue trap's requests, recommendations and reviews go on.
- A period's rate is the layers found at its end over its days. A period that isn't clear still limits the interval, but never counts toward a grant or a confirmation.
- Dates are days in UTC. A cleaning or a blockage may be from any day from 2000 to today, even from before the trap was registered.
- Any hauler may record a cleaning of any trap. They may put one day's cleaning on several loads, whatever their standing, each with its own liters. All of that hauler's records of it have to have the same `grease_mm` and the same `solids_mm`. A load has one cleaning of each of its traps. The layers can't be deeper than the trap.
- A trap's records of one day are one cleaning. It's credible if any is on a confirmed load, and its layers are the greatest total of grease and solids among those. Each load still shows and adds up its own records, and withdrawing it removes only those.
- A trap has one open request at a time, and none while it's on trial.
- A request, a recommendation and a grant each have to be longer than the interval in force, and no longer than the step before.
- A blockage in a trap's own segment counts. The map as it is on the day decides, and a review holds for one request only.
- An inspector or an engineer may deny only a request that's waiting for them. A supervisor may deny any open one.
- A new grant replaces the trap's earlier exception. When an exception lapses or is revoked, the trap goes back to its standard interval.
- A credible cleaning after the day of the grant that finds the trap over the limit revokes the exception, even if the cleaning was late.
- A receipt that comes after a trial's last day can't confirm it.
- A lapse, or a revocation for a missed notice, shows at once everywhere. It enters the history, at the end, with the trap's next receipt, withdrawn load, request or notice. Its entry has an empty `by`, and its `at` is 00:00 UTC on the first day without the exception, so it may be earlier than the entry before it. An entry that an earlier release saved keeps that call's `by` and `at`.
- The standard interval stands even if the evidence supports less. The assessment shows both.
- Inviting a name that any account has, ignoring case, gets 409 `taken`, whether or not its owner has joined. A reset replaces a code that's lost or has expired.
- An account has one role for good. The administrator takes no part in decisions, but is trusted: whoever holds an invitation's or a reset's code can take that account.
- A load has at most 100 cleanings, a hauler 1,000 loads without a receipt, and a trap 1,000 requests. A body may be 64 KiB.
