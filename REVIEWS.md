# Reviews

## 2027-01-09, of 6e560e3

**No bug was found.** The gaps below were each reproduced, and are for the owner to decide.

### What was tried
- On the built server: the README's example, every read as every role and as a stranger, odd names,
  notes, dates, numbers, paths and cursors, the edges of 5%, 730 days and both quotas, and
  invitations, resets and disabled accounts.
- Repeats with an idempotency key, also across a kill. 300 races of two cancellations, a receipt and
  a withdrawal. Eight stops under load, half of them kills, which lost none of 5,300 acknowledged
  notices or their cancellations. A second copy on the same data, and a data file cut short, were
  both refused at the start.
- 10,000 traps of 36 cleanings on 6,300 segments, where the lists were complete, the schedule was in
  order and the slowest page took 0.2 s. One trap with two haulers' records of nearly every day
  since 2000 and 3,000 blockages, where each step of a request took under 50 ms.
- On a simulated clock: a blockage's last day, late receipts and cancellations, and a step back.

### Gaps for the owner, worst first
Each trap is 1,000 mm deep, with a standard interval of 30 days. "On trial" means 75 mm on days -60,
-30 and 0, and 90 days granted on day 0. "Confirmed" adds 200 mm on days 90 and 180.

1. **Any hauler can make a cleaning credible by adding one liter to a real load.** The receipt
   checks only the total. A made-up stop of 1 liter and 0 mm, beside a real 1,000 liters, answered a
   confirmed trap's notice and made it current for 90 more days. It can do harm too: such a stop of
   75 mm for day -59 revoked a trial, and cut the trap's supportable days from 100 to 3. Rates never
   expire and nobody can strike a record, so only registering the trap again undoes that.
2. **A bad reading is ignored if its load is disputed.** Confirmed. On day 270 a hauler finds 600 mm
   and declares 1,000 liters, and the plant gets 900. On day 271 a confirmed load has 5 mm. The
   exception stays confirmed, the trap is current, and 100 days are still supportable. The only
   signs in the assessment are a doubtful day and a period that isn't clear.
3. **Any hauler can make a trial lapse, with no receipt at all.** On trial, with 200 mm on days 90,
   180 and 270. Another hauler records days 135 and 225, and never goes to the plant. The trial
   lapses on day 271. Only that hauler can withdraw those loads, so they stay if the account is
   disabled.
4. **A restaurant can lose its exception for the city's own mistake or delay.** Confirmed, with a
   notice on day 271. If it's canceled on day 302, the exception stays revoked, which is the open
   question in NOTES.md. It's also revoked if the trap was cleaned on time, on day 270, and the
   plant gives its receipt only on day 302.
5. **The history can show a revocation under the restaurant's name, weeks after it happened.** After
   that late cancellation the history has no revocation. When the restaurant asks again on day 352,
   it gains `revoked` for `overdue`, with `by` the restaurant and `at` day 352, though the exception
   ended on day 302. README.md said "who did it and when", and has been corrected.
6. **Thin evidence wins a long interval.** Cleanings of 900, 0 and 0 mm on three days in a row
   support 3,650 days, and those were granted. The first credible reading never counts. A cleaning
   that's left out has a like effect: 75 mm every 30 days supports 100 days, but with only every
   second one recorded it supports 200.
7. **The old schedule can confirm a longer one.** A trial of 37 days was confirmed by two more
   cleanings 30 days apart, since that's over 80%. Rule 11 says that the longer interval has to be
   really tried.
8. **Setting the clock back can bring an exception back for good.** Confirmed, with a notice on day
   271, so it shows as revoked on day 302. The clock goes back a day, and a supervisor cancels the
   notice. On day 311 the exception is confirmed, against rule 13. README.md said that this lasts
   only until the clock catches up, and has been corrected.
9. **A disabled account can't be reset.** That gets 409 `taken`. So to recover a stolen account, the
   administrator has to enable it first, and only then end its password.
