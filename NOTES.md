# Notes

## Open questions for the owner
SPEC.md is a short brief. These are the answers that the program gives today.

- **Which positions does a plan affect?** Power always, since every plan draws on the battery. Any
  other is affected if the plan commands its equipment, starts with that equipment in use, or
  breaks one of its rules.
- **Who makes a correction?** A controller may revise any unreleased plan. A specialist may revise
  one that breaks a rule of theirs.
- **Does a waiver survive a recheck that finds the same violation?** No. The same commands from
  another starting state or time aren't the same exact plan.
- **Can a plan be released ahead of the one before it?** No, since its start could then still change.
- **May every rule be waived?** Yes, even a flat battery. The brief names no exception.
- **Where does the first plan start?** From one fixed state. There's no telemetry, so nothing
  corrects the predicted state, and a release can't be recalled.

## Rules that must always hold
1. Every broken operating rule is found, and goes to the specialist who owns it.
2. Nothing is released with a violation that its owner hasn't waived.
3. A waiver covers one violation in one exact plan, and never carries over to another.
4. Nothing is released without an explicit yes, to that exact plan, from every affected position.
   Silence is a no.
5. Every plan has been checked from the state in which the preceding plan ends.
6. A released command list never changes, and neither does the state that it starts from.
7. Nobody signs for a position that they don't hold.
