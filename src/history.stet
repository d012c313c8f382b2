// Where the released plans lead if their saved ends are trusted, and the proofs that the waiting
// plans follow on from there, whatever has been reported and retracted.
part of state

// Where this report's forecast ends, or where the mission begins if there's no such report.
fn State.origin_of(self, number: Int) -> Origin {
  claim result.next_plan == (@reports.row(number)?.next_plan else 1)
  claim result.craft == (@reports.row(number)?.end.craft else Craft {})

  report = @reports.get(number) else return Origin { next_plan: 1, craft: Craft {} }
  Origin { next_plan: report.next_plan, craft: report.end.craft }
}

// Where the plans from here up to `number` lead. One that was cleared from the right start keeps
// its saved end, even after an upgrade.
spec fn Origin.leads_to(self, plans: Plans, number: Int) -> Craft {
  decreases number - @next_plan

  if number <= @next_plan { return @craft }
  craft = @leads_to(plans, number - 1)
  plan = plans.row(number - 1) else return craft
  if plan.start.craft == craft {
    plan.findings.end
  } else {
    plan.script.craft_at(craft, plan.script.duration)
  }
}

proof fn leads_alike(origin: Origin, was: Plans, plans: Plans, until: Int) {
  require every number: Int {
    number >= until or identical(plans.row(number), was.row(number))
  }

  claim origin.leads_to(plans, until) == origin.leads_to(was, until)
  decreases until - origin.next_plan

  if origin.next_plan < until { leads_alike(origin, was, plans, until - 1) }
}

// No retracted report has left its mark on the state that later plans start from.
spec fn State.has_sound_history(self) -> Bool {
  @is_craft_for(@history_end(), @origin_of(@latest_number()).leads_to(@plans, @history_end()))
}

spec fn State.has_reports_of(self, was: State) -> Bool {
  identical(@reports, was.reports) and @last_report == was.last_report and @fallback == was.fallback
}

proof fn history_stays_sound(was: State, state: State) {
  require state.has_reports_of(was)

  spec is_kept = every number: Int {
    if was.is_history(number) { identical(state.plans.row(number), was.plans.row(number)) }
  }

  claim if was.has_sound_history() and is_kept { state.has_sound_history() }

  if is_kept {
    leads_alike(was.origin_of(was.latest_number()), was.plans, state.plans, was.history_end())
  }
}

// Lives through every second of the plans from the origin up to `number`.
spec fn State.craft_since(self, origin: Origin, number: Int) -> Craft {
  decreases number - origin.next_plan

  if number <= origin.next_plan { return origin.craft }
  craft = @craft_since(origin, number - 1)
  plan = @plans.row(number - 1) else return craft
  plan.script.craft_at(craft, plan.script.duration)
}

// The harm that reports are there to stop, stated without any plan's saved start or end: nothing is
// cleared against a state other than the one that the forecast and the later commands lead to. With
// no report that counts, they lead from the mission's start.
pub proof fn plans_follow_from_the_latest_report(state: State, number: Int) {
  require state.is_valid()

  // A plan that has been released since keeps its end, even if an upgrade changes the spacecraft.
  require every since: Int {
    since < state.origin_of(state.latest_number()).next_plan
      or state.plans.row(since)?.is_checked() != false
  }

  spec origin = state.origin_of(state.latest_number())
  claim if state.plans.row(number) is some(plan) and not plan.is_released() {
    plan.findings == findings.examine(plan.script, state.craft_since(origin, number))
  }

  if state.plans.row(number) is some(plan) and not plan.is_released() {
    start_follows_from(state, number, plan.start)
    saved_ends_are_flown(state, origin, number)
  }
}

proof fn start_follows_from(state: State, number: Int, start: Snapshot) {
  require state.is_valid() and not state.is_history(number) and state.is_start_for(number, start)
  claim start.craft == state.origin_of(state.latest_number()).leads_to(state.plans, number)
  decreases number - state.history_end()

  if number > state.history_end() {
    prove state.starts_right(number - 1)

    start_follows_from(state, number - 1, state.plans.row(number - 1)?.start else start)
  } else {
    one_saved_end(
      state,
      number,
      start.craft,
      state.origin_of(state.latest_number()).leads_to(state.plans, number),
    )
  }
}

proof fn one_saved_end(state: State, number: Int, craft: Craft, other: Craft) {
  require every earlier: Int { earlier >= 1 or state.plans.row(earlier) is none }
  claim if state.is_saved_end_before(number, craft) and state.is_saved_end_before(number, other) {
    craft == other
  }

  decreases number

  if number > 1 and state.plans.row(number - 1) is none {
    one_saved_end(state, number - 1, craft, other)
  }
}

proof fn saved_ends_are_flown(state: State, origin: Origin, number: Int) {
  require every since: Int {
    since < origin.next_plan or state.plans.row(since)?.is_checked() != false
  }

  claim origin.leads_to(state.plans, number) == state.craft_since(origin, number)
  decreases number - origin.next_plan

  if number > origin.next_plan { saved_ends_are_flown(state, origin, number - 1) }
}
