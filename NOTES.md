# Notes

## Open questions
These two can let a trap go too long between cleanings, so decide them first.

- **Is every cleaning recorded, and how old may evidence be?** We assume that all are, and take any from 2000 on, even from before the trap was registered. One that's left out makes its period look slower than it was: three cleanings 13 years apart, with 200 mm each, support 3,650 days for a 1,000 mm trap. We could refuse to call a period clear if it's much longer than the interval then in force, or ask for recent ones.
- **Should a confirmation be undone by late records?** It isn't. A restaurant that kept to 30 days has a 90-day trial confirmed if every third cleaning is recorded first, though in date order the trial would lapse. The late ones still count toward the fastest rate. We could put it back on trial, or confirm only on the trial's last day.

SPEC.md gives no numbers, so these are our choices. The owner should confirm them. Each is a constant in src/core/.

- **What is the limit?** Grease and solids together may fill 25% of a trap's depth.
- **What is the tolerance?** A hauler's total may be off by 5% of the plant's figure, either way.
- **How recent is recent?** A blockage counts for 365 days.
- **How much evidence is enough?** Two clear periods. A period runs from one credible cleaning to the next, and is clear if no doubtful cleaning (a day that has records, but none on a confirmed load) is inside it.
- **What confirms a trial?** Two clear periods that end after the day of the grant, each at least 80% as long as the granted interval. The first may have begun before the grant. A trial that isn't confirmed within three intervals lapses.

These are open too.

- **Should old rates expire, and can a confirmed mistake be corrected?** Neither, for now: the fastest credible rate ever recorded binds, even if it came from a typo, and a mistyped receipt stays. The only way to start afresh is for an inspector to register the trap again, and the old one then stays, with any exception that it has.
- **Should there be a longest interval?** Only staff's judgment sets one. A trap whose layers all measure 0 supports 3,650 days, which is the most that the service takes.
- **Should a new blockage suspend the exceptions upstream?** It doesn't. Staff can list those traps, and a supervisor can revoke.
- **Should an exception end when credible cleanings stop coming?** A trial lapses, but a confirmed exception stays until it's revoked.
- **Can a sewer split?** We assume not: a segment drains into at most one other.

## Rules that must always hold
1. A cleaning counts as evidence only when the plant's receipt agrees with its truckload.
2. Nobody is granted, or keeps, an exception longer than the whole days that their trap needs to reach the limit at its fastest credible rate.
3. A blockage holds up only the restaurants that drain through it.
4. Nothing is granted without an inspector's recommendation, an engineer's review of each recent blockage downstream, and a supervisor's decision.
5. A trial is confirmed only by measurements made after it was granted.
6. Once the plant has given its receipt, nobody can change the receipt or the cleanings on that truckload.
7. A restaurant sees and acts on its own traps only.
8. Every step on a request, and every saved confirmation, revocation or lapse, is in the trap's history once, and nothing else is.
9. No hauler's record keeps out, removes or lowers another hauler's credible reading.

## Other rules
- A period's rate is the layers found at its end over its days. A period that isn't clear still limits the interval, but never counts toward a grant or a confirmation.
- Dates are days in UTC. A cleaning or a blockage may be from any day from 2000 to today.
- Any hauler may record a cleaning of any trap. Each may have one record of a trap for a day, whatever its load's standing, and a load has one of each of its traps. The layers can't be deeper than the trap.
- A trap's records of one day are one cleaning. It's credible if any is on a confirmed load, and its layers are the greatest total of grease and solids among those. Each load still shows and adds up its own records, and withdrawing it removes only those.
- A trap has one open request at a time, and none while it's on trial.
- A request, a recommendation and a grant each have to be longer than the interval in force, and no longer than the step before.
- A blockage in a trap's own segment counts. The map as it is on the day decides, and a review holds for one request only.
- An inspector or an engineer may deny only a request that's waiting for them. A supervisor may deny any open one.
- A new grant replaces the trap's earlier exception. When an exception lapses or is revoked, the trap goes back to its standard interval.
- A credible cleaning after the day of the grant that finds the trap over the limit revokes the exception, even if the cleaning was late.
- A receipt that comes after a trial's last day can't confirm it. The lapse shows at once in the assessment, and enters the history with the trap's next receipt, withdrawn load or request.
- The standard interval stands even if the evidence supports less. The assessment shows both.
- An account has one role for good. The administrator takes no part in decisions, but is trusted: whoever holds an invitation's or a reset's code can take that account.
- A load has at most 100 cleanings, a hauler 1,000 loads without a receipt, and a trap 1,000 requests. A body may be 64 KiB.
