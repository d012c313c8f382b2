# Reviews

## 2027-01-08, at 18b4283: no bug found

### What was tried, on the built server
- 30,000 random moves (plans, revisions, discards, releases, reports, previews, acknowledgements and
  retractions) against a new second-by-second model, with 455 kills and restarts. They always agreed.
- Blank, odd and longest reasons, extreme numbers, missing and doubled fields, paging, and README.md's
  example.
- A stranger, a repeated write across a restart and after its sender left, eight retractions at once,
  a retraction racing a release, and kills while busy.
- The previous build's data, data behind a link, and a second server or a journal cut short, with
  either of which it refuses to start.
- 100 released and 100 waiting plans of 1,000 commands, with over 80,000 waivers. A report, its
  retraction and a revision of the first waiting plan each took under 0.1 s.

### Gaps for the owner to decide, worst first
Each follows NOTES.md as it's written. "The pass" and "the weak state" are from the ticket on retraction.

1. **One release can make a mistyped time permanent.** This is NOTES.md's open question. In the pass,
   report the weak state at time 4000 in place of 1000, acknowledge the warning, and clear and release
   plan 2. The retraction gets 409 `released_since`, which the ticket doesn't list, and the true report
   gets `too_old`. Plan 3 goes on starting from 138,000 J with the radio on, where the true report
   leads to a full battery and the radio off. It takes a report for time 4000 or later to mend that,
   so the controller has to wait for one or work one out by hand.
2. **A mistaken report can get a plan past a specialist's no, and retracting it tells nobody.** Release
   a plan of 600 seconds with `point_earth` at 0 and `point_sun` at 590. Plan 2, of 600 seconds with no
   commands, starts in that slew, so guidance is polled, and says no. Report the mission's first state
   at time 600. Plan 2 no longer affects guidance, and is released on power's yes alone. The retraction
   gets 200, so plan 2 is to be flown in the slew after all, and guidance's inbox is empty. Likewise, a
   report that the heater is on in a released plan tells thermal nothing, unless a rule is broken.
3. **After an upgrade that changes the spacecraft, plans are cleared from the old prediction.** No such
   upgrade has been made, so this used data from a scratch build whose Sun supplies 250 W. A waiting
   plan was then released from 215,750 J with no warning. A preview of the first state at time 0 gave
   191,800 J, and 199 seconds of `low_battery` that nobody had waived. A report corrects it, but
   nothing asks for one. Where a retraction had been allowed past a released plan before that upgrade,
   the next report couldn't be retracted: it got `released_since`, with nothing released since it.
4. **A report can be too old to retract.** With 14,000 plans of 1,000 commands released from its
   forecast, the retraction gets 422 `over_cpu` and isn't saved. With 3,000 it takes 0.34 s.

The two limits on warnings that the owner has settled behave as README.md says. The second applies to
retractions too: one was allowed, with no warning, that took a camera waived at −2 °C back to −20 °C.

## 2027-01-08, a second review, at 50cd7cd: no bug found
The first was mostly about reports, so this one is about the crew, waivers, polls and a full server.

### What was tried, on the built server
- 29,500 random moves (seating and relieving people, plans, corrections, discards, waivers, withdrawals,
  polls, answers and releases), many by the wrong person or for an old revision, against a new model, with
  79 kills and restarts. What was allowed, and the plans, steps, paged inboxes and command lists, always agreed.
- 450 releases that raced with a specialist's removal, their move to another position, or a withdrawn
  waiver. None went through without every yes.
- Odd names, ids, titles, votes and cursors. An `idempotency-key` used again with another body, path or
  caller, after a logout, and for a reply of 300 KB. Repeating a yes doesn't undo a later no.
- The first build's data, and going back to older builds, which refuse to start if they'd lose a report
  or a retraction.
- Full memory, and a journal that couldn't grow. Writes got 507, and a restart kept the accepted plans.
- 100 polled plans of 1,000 commands, with 200,000 waivers of the longest names and reasons. Relieving a
  specialist, a revision, a discard and a report each took about 0.6 s at most, and a restart 2 s.
  An inbox of 100,000 violations came whole, in 20 pages.

### Gaps for the owner to decide, worst first
1. **An admin can never be removed.** NOTES.md says that the admin is trusted and that a password can't be
   changed, but not that a replaced admin keeps their power. Restart with a new `ADMIN_PASSWORD`: it's
   ignored, the log doesn't say so, and the old one still works. Restart with a new `ADMIN_NAME` too, and
   there are two admins, with no route to remove either. The old one then logged in, relieved power (who had
   said no) and the director, took power's seat, and released the plan through a new account. So a leaked
   password, or an admin who has left, can't be shut out.
2. **When memory is full, reports can be refused while releases go on.** With `STET_MEMORY=64M`, set up the
   pass's first two plans, and add other plans and long waivers until one gets 507. A report of time 0
   with the radio on gets 507 too, though its preview warns of `radio_off_earth`. Releasing plan 2, which
   that warning would have blocked, gets 200, and `/healthz` says `ok`. Only the controller is told.
3. **Any controller can erase someone else's cleared plan, and the crew can't see who did.** README.md says
   that a discard leaves no signature. With plans 1 and 2 polled and every yes given, a second controller
   discards plan 1. It then gets 404, so its commands and waivers can't be got back. Plan 2 moves to time 0
   and loses its poll, and every inbox is empty. Only the server's log names the caller.
4. **A stranger who shares the director's address can keep them from logging in.** While four connections
   sent wrong passwords for `director`, the right one got 429 in four tries of five. A session that was
   already open went on working. This is the server library's way of holding off a guesser.
