# Reviews

## 2027-01-08, at 18b4283: no bug found

### What was tried, on the built server
- 30,000 random moves (plans, revisions, discards, releases, reports, previews, acknowledgements and
  retractions) against a new second-by-second model, with 455 kills and restarts. They always agreed.
- Blank, odd and longest reasons, extreme numbers, missing and doubled fields, paging, and README.md's
  example.
- A stranger, a repeated write across a restart and after its sender left, eight retractions at once,
  a retraction racing a release, and kills while busy.
- The previous build's data, data behind a link, and a second server or a journal cut short, with
  either of which it refuses to start.
- 100 released and 100 waiting plans of 1,000 commands, with over 80,000 waivers. A report, its
  retraction and a revision of the first waiting plan each took under 0.1 s.

### Gaps for the owner to decide, worst first
Each follows NOTES.md as it's written. "The pass" and "the weak state" are from the ticket on retraction.

1. **One release can make a mistyped time permanent.** This is NOTES.md's open question. In the pass,
   report the weak state at time 4000 in place of 1000, acknowledge the warning, and clear and release
   plan 2. The retraction gets 409 `released_since`, which the ticket doesn't list, and the true report
   gets `too_old`. Plan 3 goes on starting from 138,000 J with the radio on, where the true report
   leads to a full battery and the radio off. It takes a report for time 4000 or later to mend that,
   so the controller has to wait for one or work one out by hand.
2. **A mistaken report can get a plan past a specialist's no, and retracting it tells nobody.** Release
   a plan of 600 seconds with `point_earth` at 0 and `point_sun` at 590. Plan 2, of 600 seconds with no
   commands, starts in that slew, so guidance is polled, and says no. Report the mission's first state
   at time 600. Plan 2 no longer affects guidance, and is released on power's yes alone. The retraction
   gets 200, so plan 2 is to be flown in the slew after all, and guidance's inbox is empty. Likewise, a
   report that the heater is on in a released plan tells thermal nothing, unless a rule is broken.
3. **After an upgrade that changes the spacecraft, plans are cleared from the old prediction.** No such
   upgrade has been made, so this used data from a scratch build whose Sun supplies 250 W. A waiting
   plan was then released from 215,750 J with no warning. A preview of the first state at time 0 gave
   191,800 J, and 199 seconds of `low_battery` that nobody had waived. A report corrects it, but
   nothing asks for one. Where a retraction had been allowed past a released plan before that upgrade,
   the next report couldn't be retracted: it got `released_since`, with nothing released since it.
4. **A report can be too old to retract.** With 14,000 plans of 1,000 commands released from its
   forecast, the retraction gets 422 `over_cpu` and isn't saved. With 3,000 it takes 0.34 s.

The two limits on warnings that the owner has settled behave as README.md says. The second applies to
retractions too: one was allowed, with no warning, that took a camera waived at −2 °C back to −20 °C.
