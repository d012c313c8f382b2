# Notes

## Open questions for the owner
This is the answer that the program gives today.

- **May plans and waivers stop 5 MB short of 70% of memory?** They do, though the store would take them
  up to 75%. Its own reserve is too small for a retraction with a long reason, a long no with an
  idempotency key, or, at 64 MB, a withdrawal from a plan of 2,000 waivers. The alternative holds about
  7% more on a large server, or up to 20% more at 64 MB, and refuses those.

## Rules that must always hold
1. Every broken operating rule is found, and goes to the specialist who owns it.
2. Nothing is released with a violation that its owner hasn't waived.
3. A waiver covers one violation in one exact plan, and never carries over to another.
4. Nothing is released without an explicit yes, to that exact plan, from every affected position.
   Silence is a no.
5. Every plan has been checked from the state in which the preceding plan ends. The one exception is
   the next plan after those in a report's forecast, which starts where that forecast ends.
6. A released command list never changes, and neither does the state that it starts from.
7. Nobody signs for a position that they don't hold.
8. A plan's number and revision never stand for two different plans.
9. A released list is exactly the commands that were cleared, at their mission times.
10. Someone who holds no position learns nothing of the plans or the reports.
11. Every waiting plan has been checked from the state that follows from the latest report, if there
    is one, and the commands since.
12. Nothing is released while the latest report has a warning that its owner hasn't acknowledged.
13. A report changes nothing in a released plan, not even its start or end.
14. A retraction is signed by a controller, and is never changed or undone.
15. A retracted report's warnings are in no inbox, and block no release.
16. A replaced admin can't seat or relieve anyone, and no start removes the last admin.
17. Nothing is released from a start that this build wouldn't predict.
18. No retraction leaves a plan released since that report affecting a position that gave it no yes.

"The latest report" is the newest that isn't retracted.

## Other rules
- Anyone who can reach the server may make an account, up to 600 an hour from one address. Names can
  look alike, and a password can't be changed.
- The admin is trusted with everything, and can seat any account, and so release a plan alone.
- One person holds each position, apart from controller, and nobody holds two. To hand a position
  over, the admin first takes it from its holder.
- The admin sees no plans without a position, and may take one.
- Someone who leaves a position loses their answers in unreleased plans. Their waivers stand, and
  the next holder may withdraw them.
- Once someone's position is taken away, a repeat of one of their earlier writes gets 409
  `already_done`, and not its first reply.
- A plan always affects power. It affects another specialist if it commands their equipment, starts
  with that equipment in use, or breaks one of their rules.
- A specialist may revise any part of a plan that breaks a rule of theirs.
- Every rule may be waived, even a flat battery, through which the spacecraft goes on obeying.
- An affected position that nobody holds is silent, so it blocks the release.
- An answer can be changed until the release, and never expires. Giving a waiver isn't a yes.
- Withdrawing a waiver ends the poll, and everyone has to answer the next one. An answer names only
  the revision, so it counts in whichever of that revision's polls is open.
- A release can't be recalled.
- Sending a plan's current commands and duration again makes no new revision. Changing them and then
  changing them back makes two, and the old waivers don't return.
- A change to a plan's duration moves every later plan, so they're all checked again.
- After an upgrade that changes the spacecraft or its rules, an unreleased plan gets a new revision
  if its findings or its start are now different. A released plan keeps its findings and its end.
- A condition that lasts from one plan into the next is a violation in each.
- Commands have to be in order, in different seconds, and before the plan's end. Others are refused,
  and never sorted.
- Only a plan's current revision is kept, with its waivers and their reasons. Its title is fixed, and
  its number is never reused.
- A plan has at most 1,000 commands and 30 days, and at most 100 plans wait for release. A title has
  at most 200 bytes, and a reason or a note 2,000.
- Accounts can't be deleted, since their names are on waivers and releases.
- A report can't be for a time after the released plans end, before the latest report's, or with over
  100 released plans ending after it. A mistake is corrected by retracting it, or by another report
  for the same second.
- Any controller may retract the latest report. The one before it then counts again, with the
  acknowledgements that it had, however old it is. A retracted report's number is never reused.
- A retraction gives a new revision to just the waiting plans whose start it changes, so the waivers
  and answers that the report ended don't return. It stands if its signer leaves.
- A report gives a new revision to just the plans whose start it changes. Its `rechecked` stays as it
  was first given, and so does its forecast, even after an upgrade.
- A rule gets one warning if the forecast breaks it in any second that the plan wasn't released with
  a violation of it for. Warnings are in order of time, and then of README.md's table of rules.
- An acknowledgement stands if its signer leaves, and can't be changed or withdrawn. It's neither a
  waiver nor a yes, and never carries over to another report.
- An open warning blocks only a release that would otherwise succeed, even if nobody holds its
  owner's position.
- `report_needed` comes after every other refusal of a release, and ends no waiver or answer.
- A retraction goes by the plans' saved ends to see how they'd end and what they'd break, and by this
  build's flight to see whom they'd affect. The two only differ after an upgrade.
- A title is blank if it has only Unicode spaces and zero-width characters, as a reason is.
- `ADMIN_NAME` names an account whatever its case. A replaced admin's account can't be made an admin
  again.
- A preview's warnings have the number that the report would get.
