// Plans are flown back to back. These are the ways to add, change and remove one, and each leaves
// every plan starting where the preceding one ends, or where the latest report forecasts that it
// will.
part of state

spec fn State.has_none_between(self, low: Int, high: Int) -> Bool {
  every number: Int {
    if low < number < high { @plans.row(number) is none }
  }
}

// This is where the last plan before `number` ends, or where the mission begins if there's none.
spec fn State.is_start_for(self, number: Int, start: Snapshot) -> Bool {
  (every earlier: Int {
    if earlier < number
        and @plans.row(earlier) is some(plan)
        and @has_none_between(earlier, number) {
      start.mission_time == plan.start.mission_time + plan.script.duration
        and start.craft == plan.findings.end
    }
  })
    and if every earlier: Int { earlier >= number or @plans.row(earlier) is none } {
      start == Snapshot {}
    }
}

spec fn State.starts_right(self, number: Int) -> Bool {
  if @plans.row(number) is some(plan) { @is_start_for(number, plan.start) }
}

// Every plan starts where the preceding one ends.
spec fn State.is_chained(self) -> Bool {
  every number: Int { @starts_right(number) }
}

// The same, except perhaps for the first plan after `changed`.
spec fn State.is_chained_but_after(self, changed: Int) -> Bool {
  every number: Int {
    @starts_right(number) or (changed < number and @has_none_between(changed, number))
  }
}

// Where the preceding plan ends, or where the mission begins if there's none. The next plan after
// those that the latest report flew starts where its forecast ends instead.
pub fn State.start_of(self, number: Int) -> Snapshot {
  claim @is_start_for(number, result)
  claim if @plans.row(number) is some(plan) and @starts_right(number) { plan.start == result }

  if @latest_report() is some(report)
      and report.next_plan <= number
      and @plans.all().from(report.next_plan).before(number).limit(1).count() == 0 {
    return report.end
  }

  for row in @plans.all().before(number).reversed() {
    prove row.key() < number and @has_none_between(row.key(), number)
    prove identical(@plans.row(row.key()), some(row.value()))
    return row.value().end()
  }

  prove every earlier: Int { earlier >= number or @plans.row(earlier) is none }
  Snapshot {}
}

// This is the next revision of the same script, checked afresh.
spec fn is_rechecked(old_plan: Plan, plan: Plan) -> Bool {
  not old_plan.is_released()
    and plan.revision == old_plan.revision + 1
    and plan.cause is :rechecked
    and (plan.title, plan.script, plan.written)
      == (old_plan.title, old_plan.script, old_plan.written)
    and plan.is_freshly_checked()
}

// A row is left just as it was, unless its plan's start has changed.
spec fn is_kept_or_rechecked(old_row: Plan?, row: Plan?) -> Bool {
  if old_row is some(old_plan) and row is some(plan) and plan.start != old_plan.start {
    is_rechecked(old_plan, plan)
  } else {
    identical(row, old_row)
  }
}

spec fn State.has_only_rechecked_after(self, was: State, number: Int) -> Bool {
  every other: Int {
    if other < number {
      identical(@plans.row(other), was.plans.row(other))
    } else if other > number {
      is_kept_or_rechecked(was.plans.row(other), @plans.row(other))
    } else {
      true
    }
  }
}

// Call this after changing or removing a plan, or correcting where it ends. It stops at the first
// later plan whose start hasn't changed, and returns the numbers of those before that.
fn State.recheck_after(edit self, number: Int) -> List<Int> {
  claim identical(@plans.row(number), (old @plans).row(number))
  claim @has_only_rechecked_after(old self, number)
  claim if (old self).is_chained_but_after(number) { @is_chained() }

  numbers = @plans.all().after(number).keys()
  prove every j in 0..numbers.size {
    numbers[j] > number and every i in 0..j { numbers[i] < numbers[j] }
  }

  for done, later in numbers {
    invariant every other: Int {
      if numbers[..done].has(other) {
        is_kept_or_rechecked((old @plans).row(other), @plans.row(other))
      } else {
        identical(@plans.row(other), (old @plans).row(other))
      }
    }

    invariant if (old self).is_chained_but_after(number) {
      @is_chained_but_after(if done == 0 { number } else { numbers[done - 1] })
    }

    start = @start_of(later)
    if @plans.read(later, plan => plan.start) == start { return numbers[..done] }
    _ = @plans.update(later, plan => plan.start_from(start))
  }

  numbers
}

// Adds a plan after the last, and returns its number.
pub fn State.add_plan(edit self, take plan: Plan) -> Int {
  claim result == old @last_number + 1 and identical(@plans.row(result), some(old plan))
  claim if (old self).is_valid()
      and (old plan).is_checked()
      and (old self).is_start_for(result, (old plan).start) {
    @is_valid()
  }

  number = @last_number + 1
  @plans.insert(number, plan)
  @last_number = number
  prove if (old self).is_valid() and (old self).is_start_for(number, (old plan).start) {
    every other: Int { @starts_right(other) }
  } by {
    prove every other: Int {
      if other < number { @starts_right(other) }
    }
  }

  number
}

// Saves a change to a plan, and rechecks those that follow.
pub fn State.replace_plan(edit self, number: Int, take plan: Plan) {
  claim identical(@plans.row(number), some(old plan))
  claim @has_only_rechecked_after(old self, number)
  claim if (old self).is_valid()
      and (old plan).is_checked()
      and (old @plans).row(number)?.start == (old plan).start {
    @is_valid()
  }

  @plans.put(number, plan)
  prove if (old self).is_chained() and (old @plans).row(number)?.start == (old plan).start {
    @is_chained_but_after(number)
  } by {
    prove every other: Int {
      @starts_right(other) or (number < other and @has_none_between(number, other))
    } by {
      prove (old self).starts_right(other)
    }
  }

  _ = @recheck_after(number)
}

// Removes a plan, and rechecks those that follow.
pub fn State.remove_plan(edit self, number: Int) {
  claim @plans.row(number) is none and @has_only_rechecked_after(old self, number)
  claim if (old self).is_valid() { @is_valid() }

  @plans.remove(number)
  prove if (old self).is_chained() { @is_chained_but_after(number) } by {
    prove every other: Int {
      @starts_right(other) or (number < other and @has_none_between(number, other))
    } by {
      prove (old self).starts_right(other)
    }
  }

  _ = @recheck_after(number)
}

// A row is left just as it was, unless its plan's start or findings have changed.
spec fn is_kept_or_upgraded(old_row: Plan?, row: Plan?) -> Bool {
  if old_row is some(old_plan)
      and row is some(plan)
      and (plan.start != old_plan.start or plan.findings != old_plan.findings) {
    is_rechecked(old_plan, plan)
  } else {
    identical(row, old_row)
  }
}

// Rechecks one plan, and leaves those that follow to the caller.
fn State.recheck(edit self, number: Int) {
  claim @plans.differs_only_at(old @plans, number)
  claim is_kept_or_upgraded((old @plans).row(number), @plans.row(number))
  claim if @plans.row(number) is some(plan) { plan.is_checked() }
  claim @starts_right(number)
  claim every other: Int {
    if other < number and (old self).starts_right(other) { @starts_right(other) }
  }

  claim if (old self).is_valid() and (old @plans).row(number)?.is_released() == false {
    identical(self, old self)
  }

  start = @start_of(number)
  if @plans.read(number, plan => plan.start == start and plan.is_checked()) == true { return }
  _ = @plans.update(number, plan => plan.start_from(start))
}

// The server calls this as it starts, since a build with another spacecraft or other rules may have
// saved the plans.
pub fn State.recheck_unreleased(edit self) {
  claim @is_checked()
  claim every number: Int {
    is_kept_or_upgraded((old @plans).row(number), @plans.row(number))
  }

  claim if (old self).is_chained() and (old self).is_released_in_order() { @is_chained() }
  claim if (old self).is_valid() { identical(self, old self) }

  // A proof knows that the table's own walk has no number twice, and doesn't know that of an
  // index's.
  unreleased = @unreleased()
  numbers = @plans.all().keys().filter(number => unreleased.has(number))
  prove every j in 0..numbers.size {
    every i in 0..j { numbers[i] < numbers[j] }
  }

  for done, number in numbers {
    invariant every other: Int {
      if numbers[..done].has(other) {
        is_kept_or_upgraded((old @plans).row(other), @plans.row(other))
          and @plans.row(other) is some(plan)
          and plan.is_checked()
      } else {
        identical(@plans.row(other), (old @plans).row(other))
      }
    }

    invariant if (old self).is_chained() and (old self).is_released_in_order() {
      every other: Int {
        @starts_right(other) or (done < numbers.size and other >= numbers[done])
      }
    }

    @recheck(number)
  }
}
