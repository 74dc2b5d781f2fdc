# Reviews

Each review tells of the program as it was then. Gaps 5, 7, 10, 11 and 13 have since been closed. In
gap 14, the hauler may now put that cleaning on another load. The owner has settled the question in
gap 4: the exception stays revoked.

## 2027-01-09, of 6e560e3

**No bug was found.** The gaps below were each reproduced, and are for the owner to decide.

### What was tried
- On the built server: the README's example, every read as every role and as a stranger, odd names,
  notes, dates, numbers, paths and cursors, the edges of 5%, 730 days and both quotas, and
  invitations, resets and disabled accounts.
- Repeats with an idempotency key, also across a kill. 300 races of two cancellations, a receipt and
  a withdrawal. Eight stops under load, half of them kills, which lost none of 5,300 acknowledged
  notices or their cancellations. A second copy on the same data, and a data file cut short, were
  both refused at the start.
- 10,000 traps of 36 cleanings on 6,300 segments, where the lists were complete, the schedule was in
  order and the slowest page took 0.2 s. One trap with two haulers' records of nearly every day
  since 2000 and 3,000 blockages, where each step of a request took under 50 ms.
- On a simulated clock: a blockage's last day, late receipts and cancellations, and a step back.

### Gaps for the owner, worst first
Each trap is 1,000 mm deep, with a standard interval of 30 days. "On trial" means 75 mm on days -60,
-30 and 0, and 90 days granted on day 0. "Confirmed" adds 200 mm on days 90 and 180.

1. **Any hauler can make a cleaning credible by adding one liter to a real load.** The receipt
   checks only the total. A made-up stop of 1 liter and 0 mm, beside a real 1,000 liters, answered a
   confirmed trap's notice and made it current for 90 more days. It can do harm too: such a stop of
   75 mm for day -59 revoked a trial, and cut the trap's supportable days from 100 to 3. Rates never
   expire and nobody can strike a record, so only registering the trap again undoes that.
2. **A bad reading is ignored if its load is disputed.** Confirmed. On day 270 a hauler finds 600 mm
   and declares 1,000 liters, and the plant gets 900. On day 271 a confirmed load has 5 mm. The
   exception stays confirmed, the trap is current, and 100 days are still supportable. The only
   signs in the assessment are a doubtful day and a period that isn't clear.
3. **Any hauler can make a trial lapse, with no receipt at all.** On trial, with 200 mm on days 90,
   180 and 270. Another hauler records days 135 and 225, and never goes to the plant. The trial
   lapses on day 271. Only that hauler can withdraw those loads, so they stay if the account is
   disabled.
4. **A restaurant can lose its exception for the city's own mistake or delay.** Confirmed, with a
   notice on day 271. If it's canceled on day 302, the exception stays revoked, which is the open
   question in NOTES.md. It's also revoked if the trap was cleaned on time, on day 270, and the
   plant gives its receipt only on day 302.
5. **The history can show a revocation under the restaurant's name, weeks after it happened.** After
   that late cancellation the history has no revocation. When the restaurant asks again on day 352,
   it gains `revoked` for `overdue`, with `by` the restaurant and `at` day 352, though the exception
   ended on day 302. README.md said "who did it and when", and has been corrected.
6. **Thin evidence wins a long interval.** Cleanings of 900, 0 and 0 mm on three days in a row
   support 3,650 days, and those were granted. The first credible reading never counts. A cleaning
   that's left out has a like effect: 75 mm every 30 days supports 100 days, but with only every
   second one recorded it supports 200.
7. **The old schedule can confirm a longer one.** A trial of 37 days was confirmed by two more
   cleanings 30 days apart, since that's over 80%. Rule 11 says that the longer interval has to be
   really tried.
8. **Setting the clock back can bring an exception back for good.** Confirmed, with a notice on day
   271, so it shows as revoked on day 302. The clock goes back a day, and a supervisor cancels the
   notice. On day 311 the exception is confirmed, against rule 13. README.md said that this lasts
   only until the clock catches up, and has been corrected.
9. **A disabled account can't be reset.** That gets 409 `taken`. So to recover a stolen account, the
   administrator has to enable it first, and only then end its password.

## 2027-01-09, a second review, of 8011632

**No bug was found.** This looked where the first review didn't. Its gaps were each reproduced, and
are numbered on from the first's.

### What was tried
- Upgrades, with the releases 9db9352, d4a4006 and f68026a built again. 40 runs of random calls,
  three quarters of them begun on an earlier release, agreed with a new model of NOTES.md, on a
  clock that stayed on one day. 20 kills during an upgrade of 60,000 records lost none. Going back
  to a release that would lose data was refused.
- Memory full, a data file that can't grow, and the data folder reached through a link, replaced
  while in use, or with each file missing or a bit flipped. No acknowledged write was lost. The
  server refused the write or the start, or had all of its data.
- 150 races each of two segments draining into each other, the same cleaning, the same request, and
  two grants against a blockage or a withdrawal. One invitation's code used three times at once.
- 30,000 traps and 72,000 loads on a sewer 1,500 segments deep, with 5,000 blockages and 5,000 open
  requests. The whole schedule took 25 s, and the slowest page, of `/requests?stage=`, took 4 s.
- Account names that differ in case or accents, a second administrator, and repeated or misspelled
  fields. On a simulated clock: a trial's last day against a notice's, an open request across a
  missed notice, years without a cleaning, and a jump ahead.

### Gaps for the owner, worst first
The traps, "on trial" and "confirmed" are as above.

10. **Inviting a second restaurant by the same name gives it the first one's account.** Invite
    "Golden Dragon", and register its trap. Before it joins, invite "golden dragon" for another
    owner. That gets 201 and the same id, where a name in use gets 409 `taken`, and the first code
    stops working. The second owner saw the first's trap, and made a request for it. It's the same
    for a long-standing account while a reset is pending: the newcomer read its history and withdrew
    its request. This isn't counted as a bug only because it's the tested way to invite someone
    again. Neither README.md nor NOTES.md tells of it, and `GET /accounts` doesn't show who has yet
    to join.
11. **A trap that was found full can win an exception.** Three cleanings 365 days apart each found
    1,000 mm. That supports 91 days, and they were granted. But layers can't be deeper than the
    trap, so it may have been full for most of each year, and its real rate is unknown.
12. **Nothing acts on a trap that fills too fast for its standard interval.** With 1,000 mm every 30
    days, four times the limit, it's `current`, and a notice gets 409 `not_overdue`. Only its own
    assessment shows that 7 days are supportable, and no route shortens a standard interval.
13. **A trap that takes two truckloads in a day can't be recorded truly.** The hauler's second load
    gets 409 `already_recorded`. With that trap's 800 liters left off, the load is disputed, so a
    neighbor that was cleaned on the same trip stays overdue.
14. **One mistyped receipt can cost a trial.** On trial, with 200 mm on days 90, 180 and 270. The
    plant types 100 for day 90's 1,000 liters. The hauler can't record that day again, the trap is
    overdue on day 91, and the trial lapses on day 271.
15. **Blockages after a grant get no review.** A trial was confirmed with two new blockages in the
    trap's own segment. `/blockages/:id/traps` doesn't say which traps have exceptions. An engineer
    can also skip a review: a trap was moved to another segment, granted and moved back, and its
    history shows neither the moves nor the blockage.
16. **An administrator can't be removed.** A second one can be added by starting with a new
    `ADMIN_NAME`, but gets 403 `outranked` for disabling the first, and 404 for a reset. A new
    `ADMIN_PASSWORD` is ignored. So whoever steals that password, or leaves with it and changes it,
    can take any account for good.
17. **A trap can't be corrected or retired.** One registered as 10,000 mm for 1,000 supported 1,000
    days, and they were granted. Registering a trap again leaves two, and 600 mm recorded on the new
    one left the old one's trial standing.
18. **A bad reading can vanish before its receipt.** A hauler recorded 600 mm, withdrew the load and
    recorded 75 mm for that day. No route shows staff the first, and 90 days were granted.
19. **Asking for more can lose what was proven.** Confirmed, and then granted 100 days. Cleaned
    every 79 days with 150 mm, the new trial lapses, and the trap goes back to 30 days and not to
    90. It's 34 days overdue at once.
20. **A clock that jumps ahead leaves its marks.** On trial. With the clock a year ahead, a notice
    is served, which saves a lapse. Once the clock is right the trial stays lapsed, and that notice
    is still open 100 days later and keeps out a new one.
21. **`/healthz` says `ok` while writes are refused,** as when the data folder was replaced or
    memory was full. With memory full, a supervisor's revocation and a receipt that would have
    revoked a trial both got 507, and the trial stood.
