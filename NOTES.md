# Notes

## Open questions
SPEC.md gives no numbers, so these are our choices. The owner should confirm them.

- **What is the limit?** Grease and solids together may fill 25% of a trap's depth.
- **What is the tolerance?** A hauler's total may be off by 5% of the plant's figure, either way.
- **How recent is recent?** A blockage counts for 365 days.
- **How much evidence is enough?** Two periods between credible cleanings, with no doubtful cleaning inside them.
- **What confirms a trial?** Two more such periods, each at least 80% as long as the granted interval, within three intervals of the grant.

## Rules that must always hold
1. A cleaning counts as evidence only when the plant's receipt agrees with its truckload.
2. Nobody is granted, or keeps, an interval longer than the whole days that their trap needs to reach the limit at its fastest credible rate.
3. A blockage holds up only the restaurants that drain through it.
4. Nothing is granted without an inspector's recommendation, an engineer's review of each recent blockage downstream, and a supervisor's decision.
5. A trial is confirmed only by measurements made after it was granted.
6. Once the plant has given its receipt, nobody can change the receipt or the cleanings on that truckload.
7. A restaurant sees and acts on its own traps only.
