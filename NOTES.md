# Notes

## Open questions for the owner
SPEC.md is a short brief. These are the answers that the program gives today.

- **Is the admin trusted with everything?** Yes. An admin can make accounts, seat them or themselves,
  and so release a plan alone. Replacing a specialist erases their no and its note from the plan.
  The alternative is a second person's approval for each change of position.
- **Is a yes to the plan, or to one poll of it?** An answer names only the revision. So if a waiver
  is withdrawn, given again for another reason and polled again, a yes from someone who last read
  the old reason counts. The alternative is that every answer names its poll too.
- **Who may make an account?** Anyone who can reach the server, up to 600 an hour from one address,
  and none is ever removed. Names can look alike, and a password can't be changed. The alternative
  is invitations from the admin.
- **Should replaced revisions be kept as a record?** They aren't, and nor are their waivers, reasons
  and answers. A released plan keeps those of the revision that was released.
- **Which positions does a plan affect?** Power always, since every plan draws on the battery. Any
  other is affected if the plan commands its equipment, starts with that equipment in use, or
  breaks one of its rules.
- **Who makes a correction?** A controller may revise any unreleased plan. A specialist may revise
  any part of one that breaks a rule of theirs.
- **Does a waiver survive a recheck that finds the same violation?** No. The same commands from
  another starting state or time aren't the same exact plan.
- **Can a plan be released ahead of the one before it?** No, since its start could then still change.
- **May every rule be waived?** Yes, even a flat battery, through which the spacecraft is taken to
  go on obeying commands. The brief names no exception.
- **Where does the first plan start?** From one fixed state. There's no telemetry, so nothing
  corrects the predicted state, and a release can't be recalled.

## Rules that must always hold
1. Every broken operating rule is found, and goes to the specialist who owns it.
2. Nothing is released with a violation that its owner hasn't waived.
3. A waiver covers one violation in one exact plan, and never carries over to another.
4. Nothing is released without an explicit yes, to that exact plan, from every affected position.
   Silence is a no.
5. Every plan has been checked from the state in which the preceding plan ends.
6. A released command list never changes, and neither does the state that it starts from.
7. Nobody signs for a position that they don't hold.
8. A plan's number and revision never stand for two different plans.
9. A released list is exactly the commands that were cleared, at their mission times.
10. Someone who holds no position learns nothing of the plans.

## Other rules
- One person holds each position, apart from controller, and nobody holds two. To hand a position
  over, the admin first takes it from its holder.
- The admin sees no plans without a position, and may take one.
- Someone who leaves a position loses their answers in unreleased plans. Their waivers stand, and
  the next holder may withdraw them.
- Once someone's position is taken away, a repeat of one of their earlier writes gets 409
  `already_done`, and not its first reply.
- An affected position that nobody holds is silent, so it blocks the release.
- An answer can be changed until the release, and never expires. Giving a waiver isn't a yes.
- Withdrawing a waiver ends the poll, and everyone has to answer the next one.
- Sending a plan's current commands and duration again makes no new revision. Changing them and then
  changing them back makes two, and the old waivers don't return.
- A change to a plan's duration moves every later plan, so they're all checked again.
- After an upgrade that changes the spacecraft or its rules, an unreleased plan gets a new revision
  if its findings or its start are now different. A released plan keeps its findings and its end.
- A condition that lasts from one plan into the next is a violation in each.
- Commands have to be in order, in different seconds, and before the plan's end. Others are refused,
  and never sorted.
- Only a plan's current revision is kept, with its waivers and their reasons. Its title is fixed, and
  its number is never reused.
- A plan has at most 1,000 commands and 30 days, and at most 100 plans wait for release. A title has
  at most 200 bytes, and a reason or a note 2,000.
- Accounts can't be deleted, since their names are on waivers and releases.
