# Notes

## Rules that must always hold
"The latest report" is the newest that isn't retracted.

1. Every broken operating rule is found, and goes to the specialist who owns it.
2. Nothing is released with a violation that its owner hasn't waived.
3. A waiver covers one violation in one exact plan, and never carries over to another.
4. Nothing is released without an explicit yes, to that exact plan, from every affected position.
   Silence is a no.
5. Every plan has been checked from the state in which the preceding plan ends, except that the next
   plan after those in a report's forecast starts where that forecast ends. A waiting plan's start
   always follows from the latest report, if there is one, and the commands since.
6. A released list is exactly the commands that were cleared, at their mission times. Nothing changes
   a released plan, its list, its start or its end, and that includes a report.
7. Nothing is released from a start that this build wouldn't predict.
8. Nothing is released while the latest report has a warning that its owner hasn't acknowledged. A
   retracted report's warnings are in no inbox, and block no release.
9. A retraction is signed by a controller, and is never changed or undone.
10. No retraction leaves a plan released since that report affecting a position that gave it no yes.
11. A plan's number and revision never stand for two different plans.
12. Nobody signs for a position that they don't hold.
13. Someone who holds no position learns nothing of the plans or the reports.
14. A replaced admin can't seat or relieve anyone, and no start removes the last admin.

## Other rules

### Accounts and positions
- Anyone who can reach the server may make an account, up to 600 an hour from one address. Names can
  look alike, and a password can't be changed.
- Someone who is guessing passwords from the same address can hold up a login, which then gets 429.
- Accounts can't be deleted, since their names are on waivers and releases.
- The admin is trusted with everything, and can seat any account, and so release a plan alone. They
  see no plans without a position, and may take one.
- `ADMIN_NAME` names an account whatever its case. A replaced admin's account can't be made an admin
  again.
- To hand a position over, the admin first takes it from its holder.
- Someone who leaves a position loses their answers in unreleased plans. Their waivers,
  acknowledgements and retractions stand, and the next holder may withdraw the waivers.
- Once someone's position is taken away, a repeat of one of their earlier writes gets 409
  `already_done`, and not its first reply.
- A position that nobody holds still blocks a release, if it's affected or has an open warning.

### Plans
- A plan has at most 1,000 commands and 30 days, and at most 100 plans wait for release.
- A title has at most 200 bytes, and a reason or a note 2,000. Each is refused as blank if it has only
  Unicode spaces and zero-width characters.
- Commands have to be in order, in different seconds, and before the plan's end. Others are refused,
  and never sorted.
- Only a plan's current revision is kept, with its waivers and their reasons. Its title is fixed.
- A specialist may revise any part of a plan that breaks a rule of theirs.
- Sending a plan's current commands and duration again makes no new revision. Changing them and then
  changing them back makes two, and the old waivers don't return.
- A change to a plan's duration moves every later plan, so they're all checked again.
- A condition that lasts from one plan into the next is a violation in each.

### Waivers, polls and releases
- Every rule may be waived, even a flat battery, through which the spacecraft goes on obeying.
- An answer can be changed until the release, and never expires. Giving a waiver isn't a yes.
- Withdrawing a waiver ends the poll, and everyone has to answer the next one. An answer names only
  the revision, so it counts in whichever of that revision's polls is open.
- `open_warnings` and then `report_needed` come after every other refusal of a release. Neither ends a
  waiver or an answer.
- A release can't be recalled.

### Reports and retractions
- A report can't be for a time after the released plans end, before the latest report's, or with over
  100 released plans ending after it. A mistake is corrected by retracting it, or by another report
  for the same second.
- A report's `rechecked` stays as it was first given, and so does its forecast, even after an upgrade.
- Warnings for the same second are in the order of README.md's table of rules. A preview's warnings
  have the number that the report would get.
- An acknowledgement can't be changed or withdrawn. It's neither a waiver nor a yes, and never carries
  over to another report.
- After a retraction, the report before counts again however old it is, but the waivers and answers
  that the retracted one ended don't return. A retracted report's number is never reused.

### After an upgrade that changes the spacecraft or its rules
- A retraction goes by the plans' saved ends to see how they'd end and what they'd break, and by this
  build's prediction to see whom they'd affect. The two only differ after such an upgrade.
- If the spacecraft has changed, and an earlier retraction went past a released plan, a retraction can
  get `released_since` with nothing released since that report. Another report is still taken.
