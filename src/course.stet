// The two ways to tell where the released plans lead, and the walk through them that both use.
part of state

// The first plan from `next_plan` on starts with `craft`.
data Origin { next_plan: Int, craft: Craft }

// The two only differ after an upgrade that changes the spacecraft.
// - `saved_ends` trusts the forecasts and ends that were saved, perhaps by an earlier build. The
//   waiting plans start from these. It's in history.stet.
// - `prediction` ignores those, and has this build fly the commands from what was reported. A
//   release has to start from this. It's in prediction.stet.
type Course = saved_ends(Origin) | prediction(Snapshot)

spec fn Course.craft_before(self, plans: Plans, number: Int) -> Craft {
  match self {
    :saved_ends(origin) => origin.leads_to(plans, number)
    :prediction(reported) => predicted(plans, reported, number)
  }
}

proof fn gaps_change_nothing(course: Course, plans: Plans, from: Int, until: Int) {
  require every number in from..until { plans.row(number) is none }
  claim until < from or course.craft_before(plans, until) == course.craft_before(plans, from)
  decreases until - from

  if from < until { gaps_change_nothing(course, plans, from, until - 1) }
}

// `fly` gives one of these plans no end, from the start that the course gives it.
spec fn stops_in(
  course: Course,
  plans: Plans,
  from: Int,
  until: Int,
  fly: fn(Int, Plan, Craft) -> Craft?,
) -> Bool {
  any number in from..until {
    plans.row(number) is some(plan)
      and if fly(number, plan, course.craft_before(plans, number)) returns end { end is none }
  }
}

// Takes the craft through each plan from the origin up to `until`. `fly` is given a plan and its
// start, and returns its end, or none to stop the walk with none. `course` is only for the proof,
// and says which one `fly` is meant to follow.
fn walk(
  plans: Plans,
  origin: Origin,
  until: Int,
  course: ProofOnly<Course>,
  fly: fn(Int, Plan, Craft) -> Craft?,
) -> Craft? {
  spec keeps_to_course = origin.craft == course.craft_before(plans, origin.next_plan)
    and every number in origin.next_plan..until {
      if plans.row(number) is some(plan)
          and fly(number, plan, course.craft_before(plans, number)) returns some(end) {
        end == course.craft_before(plans, number + 1)
      }
    }

  claim if keeps_to_course and result is some(end) {
    end == course.craft_before(plans, max(origin.next_plan, until))
  }

  claim if keeps_to_course {
    (result is none) == stops_in(course, plans, origin.next_plan, until, fly)
  }

  var craft = origin.craft
  spec var reached = origin.next_plan
  for row in plans.all().from(origin.next_plan).before(until) {
    invariant origin.next_plan <= reached <= max(origin.next_plan, until)
    invariant every number: Int {
      _rest.rows_left().has(number) == (reached <= number < until and plans.row(number) is not none)
    }

    invariant if keeps_to_course {
      craft == course.craft_before(plans, reached)
        and not stops_in(course, plans, origin.next_plan, reached, fly)
    }

    proof gaps_change_nothing(course, plans, reached, row.key())
    spec reached = row.key() + 1
    craft = try fly(row.key(), row.value(), craft)
  }

  proof gaps_change_nothing(course, plans, reached, until)
  craft
}
