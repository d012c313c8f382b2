// Plans are flown back to back. These are the ways to add, change and remove one, and each leaves
// every plan starting where the preceding one ends, or where the latest report forecasts that it
// will. They trust the ends and forecasts that were saved, which prediction.stet doesn't.
part of state

spec fn State.has_none_between(self, low: Int, high: Int) -> Bool {
  every number: Int {
    if low < number < high { @plans.row(number) is none }
  }
}

// This is when the last plan before `number` ends, or 0 if there's none.
spec fn State.is_time_for(self, number: Int, mission_time: Int) -> Bool {
  (every earlier: Int {
    if earlier < number
        and @plans.row(earlier) is some(plan)
        and @has_none_between(earlier, number) {
      mission_time == plan.start.mission_time + plan.script.duration
    }
  })
    and if every earlier: Int { earlier >= number or @plans.row(earlier) is none } {
      mission_time == 0
    }
}

// This is the end that the last plan before `number` was saved with, or how the mission begins.
spec fn State.is_saved_end_before(self, number: Int, craft: Craft) -> Bool {
  (every earlier: Int {
    if earlier < number
        and @plans.row(earlier) is some(plan)
        and @has_none_between(earlier, number) {
      craft == plan.findings.end
    }
  })
    and if every earlier: Int { earlier >= number or @plans.row(earlier) is none } {
      craft == Craft {}
    }
}

spec fn State.is_craft_for(self, number: Int, craft: Craft) -> Bool {
  if @reports.row(@latest_number()) is some(report)
      and report.next_plan <= number
      and @has_none_between(report.next_plan - 1, number) {
    craft == report.end.craft
  } else {
    @is_saved_end_before(number, craft)
  }
}

spec fn State.is_start_for(self, number: Int, start: Snapshot) -> Bool {
  @is_time_for(number, start.mission_time) and @is_craft_for(number, start.craft)
}

spec fn State.history_end(self) -> Int {
  @fallback?.next_plan else @reports.row(@last_report)?.next_plan else 1
}

// A plan with this number was released before the last report or retraction, so it may have started
// from a forecast that no longer counts.
spec fn State.is_history(self, number: Int) -> Bool { number < @history_end() }

spec fn State.starts_right(self, number: Int) -> Bool {
  if @plans.row(number) is some(plan) {
    @is_time_for(number, plan.start.mission_time)
      and (@is_history(number) or @is_start_for(number, plan.start))
  }
}

// Every plan starts where the preceding one ends, unless a report has corrected that.
spec fn State.is_chained(self) -> Bool {
  every number: Int { @starts_right(number) }
}

// The same, except perhaps for the first plan after `changed`.
spec fn State.is_chained_but_after(self, changed: Int) -> Bool {
  every number: Int {
    @starts_right(number) or (changed < number and @has_none_between(changed, number))
  }
}

// A change to one plan can only spoil the start of that plan, and of the one that follows it.
proof fn other_starts_stay_right(was: State, state: State, changed: Int) {
  require state.plans.differs_only_at(was.plans, changed)
  require state.has_reports_of(was)
  claim every number: Int {
    if number != changed
        and was.starts_right(number)
        and not (changed < number and state.has_none_between(changed, number)) {
      state.starts_right(number)
    }
  } by {
    prove every earlier: Int {
      state.has_none_between(earlier, number) == was.has_none_between(earlier, number)
    }

    if was.plans.row(number) is some(plan) {
      prove state.is_time_for(number, plan.start.mission_time)
    }
  }

  claim if state.plans.row(changed) is some(plan) and was.is_start_for(changed, plan.start) {
    state.starts_right(changed)
  } by {
    prove every earlier: Int {
      state.has_none_between(earlier, changed) == was.has_none_between(earlier, changed)
    }
  }
}

// The next plan after those in the latest report's forecast starts where that ends.
pub fn State.start_of(self, number: Int) -> Snapshot {
  claim @is_start_for(number, result)
  claim if @plans.row(number) is some(plan) and @starts_right(number) and not @is_history(number) {
    plan.start == result
  }

  saved_end = @saved_end_before(number)
  report = @latest_report() else return saved_end
  if number < report.next_plan { return saved_end }
  for row in @plans.all().from(report.next_plan).before(number) {
    prove report.next_plan <= row.key() < number and @plans.row(row.key()) is not none
    return saved_end
  }

  prove @has_none_between(report.next_plan - 1, number)
  Snapshot { ..saved_end, craft: report.end.craft }
}

// The end that the preceding plan was saved with, or where the mission begins if there's none.
fn State.saved_end_before(self, number: Int) -> Snapshot {
  claim @is_time_for(number, result.mission_time) and @is_saved_end_before(number, result.craft)
  claim if @plans.row(number) is some(plan) {
    (if @is_time_for(number, plan.start.mission_time) {
      plan.start.mission_time == result.mission_time
    }) and if @is_saved_end_before(number, plan.start.craft) { plan.start.craft == result.craft }
  }

  claim every craft: Craft {
    if @is_saved_end_before(number, craft) { craft == result.craft }
  }

  for row in @plans.all().before(number).reversed() {
    prove row.key() < number and @has_none_between(row.key(), number)
    prove identical(@plans.row(row.key()), some(row.value()))
    return row.value().end()
  }

  prove every earlier: Int { earlier >= number or @plans.row(earlier) is none }
  Snapshot {}
}

// This is the next revision of the same script, checked afresh.
spec fn is_rechecked(old_plan: Plan, plan: Plan) -> Bool {
  not old_plan.is_released()
    and not plan.is_released()
    and plan.revision == old_plan.revision + 1
    and plan.cause is :rechecked
    and (plan.title, plan.script, plan.written)
      == (old_plan.title, old_plan.script, old_plan.written)
    and plan.is_freshly_checked()
}

// A row is left just as it was, unless its plan's start has changed.
spec fn is_kept_or_rechecked(old_row: Plan?, row: Plan?) -> Bool {
  if old_row is some(old_plan) and row is some(plan) and plan.start != old_plan.start {
    is_rechecked(old_plan, plan)
  } else {
    identical(row, old_row)
  }
}

spec fn State.has_only_rechecked_after(self, was: State, number: Int) -> Bool {
  every other: Int {
    if other < number {
      identical(@plans.row(other), was.plans.row(other))
    } else if other > number {
      is_kept_or_rechecked(was.plans.row(other), @plans.row(other))
    } else {
      true
    }
  }
}

// Call this after changing or removing a plan, or correcting where it ends. It stops at the first
// later plan whose start hasn't changed, and returns the numbers of those before that.
fn State.recheck_after(edit self, number: Int) -> List<Int> {
  claim identical(@plans.row(number), (old @plans).row(number))
  claim @has_only_rechecked_after(old self, number)
  claim if (old self).is_chained_but_after(number) { @is_chained() }
  claim every other: Int {
    result.has(other) == (@plans.row(other)?.start != (old @plans).row(other)?.start)
  }

  numbers = @plans.all().after(number).keys()
  prove every j in 0..numbers.size {
    numbers[j] > number and every i in 0..j { numbers[i] < numbers[j] }
  }

  for done, later in numbers {
    invariant every other: Int {
      if numbers[..done].has(other) {
        is_kept_or_rechecked((old @plans).row(other), @plans.row(other))
      } else {
        identical(@plans.row(other), (old @plans).row(other))
      }
    }

    invariant if (old self).is_chained_but_after(number) {
      @is_chained_but_after(if done == 0 { number } else { numbers[done - 1] })
    }

    start = @start_of(later)
    prove @plans.row(later) is not none
      and @has_none_between(if done == 0 { number } else { numbers[done - 1] }, later)
    prove if (old self).is_chained_but_after(number) {
      every other: Int { other == later or @starts_right(other) }
    }

    if @plans.read(later, plan => plan.start) == start { return numbers[..done] }
    spec was = self
    _ = @plans.update(later, plan => plan.start_from(start))
    proof other_starts_stay_right(was, self, later)
  }

  prove every other: Int {
    if other > (numbers.last() else number) { @plans.row(other) is none }
  }

  numbers
}

// Adds a plan after the last, and returns its number.
pub fn State.add_plan(edit self, take plan: Plan) -> Int {
  claim result == old @last_number + 1 and identical(@plans.row(result), some(old plan))
  claim if (old self).is_valid()
      and (old plan).is_checked()
      and (old self).is_start_for(result, (old plan).start) {
    @is_valid()
  }

  number = @last_number + 1
  @plans.insert(number, plan)
  @last_number = number
  proof other_starts_stay_right(old self, self, number)
  proof history_stays_sound(old self, self)
  number
}

// Saves a change to a plan, and rechecks those that follow.
pub fn State.replace_plan(edit self, number: Int, take plan: Plan) {
  claim identical(@plans.row(number), some(old plan))
  claim @has_only_rechecked_after(old self, number)
  claim if (old self).is_valid()
      and (old plan).is_checked()
      and (old @plans).row(number)?.start == (old plan).start
      and (old @plans).row(number)?.is_released() == false {
    @is_valid()
  }

  @plans.put(number, plan)
  proof other_starts_stay_right(old self, self, number)
  _ = @recheck_after(number)
  proof history_stays_sound(old self, self)
}

// Removes a plan, and rechecks those that follow.
pub fn State.remove_plan(edit self, number: Int) {
  claim @plans.row(number) is none and @has_only_rechecked_after(old self, number)
  claim if (old self).is_valid() and (old @plans).row(number)?.is_released() == false {
    @is_valid()
  }

  @plans.remove(number)
  proof other_starts_stay_right(old self, self, number)
  _ = @recheck_after(number)
  proof history_stays_sound(old self, self)
}

// A row is left just as it was, unless its plan's start or findings have changed.
spec fn is_kept_or_upgraded(old_row: Plan?, row: Plan?) -> Bool {
  if old_row is some(old_plan)
      and row is some(plan)
      and (plan.start != old_plan.start or plan.findings != old_plan.findings) {
    is_rechecked(old_plan, plan)
  } else {
    identical(row, old_row)
  }
}

// Rechecks one plan, and leaves those that follow to the caller.
fn State.recheck(edit self, number: Int) {
  claim @plans.differs_only_at(old @plans, number)
  claim is_kept_or_upgraded((old @plans).row(number), @plans.row(number))
  claim if @plans.row(number) is some(plan) { plan.is_checked() }
  claim @starts_right(number)
  claim every other: Int {
    if other < number and (old self).starts_right(other) { @starts_right(other) }
  }

  claim if (old self).is_valid() and (old @plans).row(number)?.is_released() == false {
    identical(self, old self)
  }

  start = @start_of(number)
  if @plans.read(number, plan => plan.start == start and plan.is_checked()) == true { return }
  _ = @plans.update(number, plan => plan.start_from(start))
  proof other_starts_stay_right(old self, self, number)
}

// The server calls this as it starts, since a build with another spacecraft or other rules may have
// saved the plans.
pub fn State.recheck_unreleased(edit self) {
  claim @is_checked()
  claim every number: Int {
    is_kept_or_upgraded((old @plans).row(number), @plans.row(number))
  }

  claim if (old self).is_chained() and (old self).is_released_in_order() { @is_chained() }
  claim if (old self).is_valid() { identical(self, old self) }

  // A proof knows that the table's own walk has no number twice, and doesn't know that of an
  // index's.
  unreleased = @unreleased()
  numbers = @plans.all().keys().filter(number => unreleased.has(number))
  prove every j in 0..numbers.size {
    every i in 0..j { numbers[i] < numbers[j] }
  }

  for done, number in numbers {
    invariant every other: Int {
      if numbers[..done].has(other) {
        is_kept_or_upgraded((old @plans).row(other), @plans.row(other))
          and @plans.row(other) is some(plan)
          and plan.is_checked()
      } else {
        identical(@plans.row(other), (old @plans).row(other))
      }
    }

    invariant if (old self).is_chained() and (old self).is_released_in_order() {
      every other: Int {
        @starts_right(other) or (done < numbers.size and other >= numbers[done])
      }
    }

    @recheck(number)
  }
}
