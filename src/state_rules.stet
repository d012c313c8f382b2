// What each rule in `State.rules` asks of a change, in the same order.
part of state

// A change to one plan can break this for that plan, or for the one that follows it.
fn changed_plans_are_chained(before: State, after: State) -> Bool {
  plans = after.plans
  plans.all_changes(before.plans, (number, _, _) => {
    plans.all().from(number).limit(2).all(row => row.value().start == after.start_of(row.key()))
  })
}

fn waiting_plans_follow_report(before: State, after: State) -> Bool {
  if after.latest_number() == before.latest_number() { return true }
  after.unreleased().all(number => {
    after.plans.read(number, plan => plan.start) == after.start_of(number)
  })
}

fn reports_are_only_added_to(before: State, after: State) -> Bool {
  is_numbered_in_order = after.last_report == before.last_report
    or (after.last_report == before.last_report + 1 and after.reports.has(after.last_report))
  is_numbered_in_order
    and after.reports.all_changes(before.reports, (number, old_report, new_report) => {
      was = old_report else return before.last_report < number <= after.last_report
      (new_report else return false).may_replace(was)
    })
}

fn may_change_crew(before: State, after: State, role: Int) -> Bool {
  after.crew.all_changes(before.crew, (_, _, _) => role >= admin_role)
}

fn new_signatures_are_by(before: State, after: State, member_id: Str) -> Bool {
  is_own_in_plans = after.plans.all_changes(before.plans, (_, old_plan, new_plan) => {
    plan = new_plan else return true
    all_new_signatures(old_plan, plan, signed => after.may_sign(member_id, signed))
  })

  is_own_in_reports = after.reports.all_changes(before.reports, (_, old_report, new_report) => {
    report = new_report else return true
    all_new_report_signatures(old_report, report, signed => after.may_sign(member_id, signed))
  })

  is_own_in_plans and is_own_in_reports
}

fn State.may_sign(self, member_id: Str, signed: Signature) -> Bool {
  signed.member_id == member_id and @crew.get(member_id)?.position == signed.position
}

// Tests each signature that a change has added to a plan, or moved to another script or revision.
fn all_new_signatures(old_plan: Plan?, plan: Plan, passes: fn(Signature) -> Bool) -> Bool {
  same_revision = if old_plan?.revision == plan.revision { old_plan } else { none }
  is_same_script = old_plan?.script == plan.script and old_plan?.written == plan.written
  if not is_same_script and not passes(plan.written) { return false }
  if plan.released is some(signed) and old_plan?.released != signed and not passes(signed) {
    return false
  }

  for id, signed in plan.waivers {
    if same_revision?.waivers.get(id) != signed and not passes(signed) { return false }
  }

  poll = plan.poll else return true
  if same_revision?.poll?.opened != poll.opened and not passes(poll.opened) { return false }
  Position.all.all(position => {
    answer = plan.answer_of(position) else return true
    same_revision?.answer_of(position) == answer or passes(answer.signed)
  })
}

fn all_new_report_signatures(
  old_report: Report?,
  report: Report,
  passes: fn(Signature) -> Bool,
) -> Bool {
  if old_report is none and not passes(report.signed) { return false }
  if report.retraction is some(retraction)
      and old_report?.retraction != retraction
      and not passes(retraction.signed) {
    return false
  }

  for at, warning in report.warnings {
    given = warning.acknowledgement else continue
    if old_report?.warnings.get(at) != warning and not passes(given.signed) { return false }
  }

  true
}

fn reasons_follow_waivers(before: State, after: State) -> Bool {
  after.reasons.all_changes(before.reasons, ((number, revision, id), _, reason) => {
    is_waived = after.has_waiver(number, revision, id)
    is_waived != before.has_waiver(number, revision, id) and is_waived == (reason is not none)
  })
}

fn State.has_waiver(self, number: Int, revision: Int, id: Int) -> Bool {
  @plans.read(number, plan => plan.revision == revision and plan.waivers.has(id)) == true
}

// Without its reason, a waiver would stop its plan from being shown.
fn waivers_follow_reasons(before: State, after: State) -> Bool {
  reasons = after.reasons
  after.plans.all_changes(before.plans, (number, old_plan, new_plan) => {
    (was, plan) = (old_plan else return true, new_plan else return true)
    if plan.revision != was.revision { return true }
    plan.waivers.all((id, _) => was.waivers.has(id) or reasons.has((number, plan.revision, id)))
      and was.waivers.all(
        (id, _) => plan.waivers.has(id) or not reasons.has((number, plan.revision, id))
      )
  })
}

fn released_plans_are_untouched(before: State, after: State) -> Bool {
  after.plans.all_old_rows(before.plans, plan => not plan.is_released())
}

// Tests each plan that the change releases, with its number.
fn all_releases(before: State, after: State, passes: fn(Int, Plan) -> Bool) -> Bool {
  after.plans.all_changes(before.plans, (number, _, new_plan) => {
    plan = new_plan else return true
    not plan.is_released() or passes(number, plan)
  })
}

fn releases_are_in_order(before: State, after: State) -> Bool {
  all_releases(before, after, (number, _) => after.unreleased().all(other => other > number))
}

fn releases_are_checked(before: State, after: State) -> Bool {
  all_releases(before, after, (_, plan) => plan.is_checked())
}

fn releases_are_predicted(before: State, after: State) -> Bool {
  all_releases(before, after, (number, plan) => {
    plan.start.craft == after.predict(after.latest_number(), number)
  })
}

fn releases_are_agreed(before: State, after: State) -> Bool {
  all_releases(before, after, (_, plan) => plan.findings.affected.all(position => {
    plan.answer_of(position) is some(answer)
      and answer.vote is :yes
      and after.crew.get(answer.signed.member_id)?.position == position
  }))
}

fn releases_wait_for_warnings(before: State, after: State) -> Bool {
  has_open_warning = after.latest_report() is some(latest)
    and latest.warnings.any(warning => warning.acknowledgement?.signed.position != warning.owner)
  not has_open_warning or all_releases(before, after, (_, _) => false)
}

fn new_numbers_are_unused(before: State, after: State) -> Bool {
  after.last_number >= before.last_number
    and after.plans.all_changes(before.plans, (number, old_plan, _) => {
      old_plan is not none or before.last_number < number <= after.last_number
    })
}

fn revisions_are_exact(before: State, after: State) -> Bool {
  after.plans.all_changes(before.plans, (_, old_plan, new_plan) => {
    may_replace(old_plan else return true, new_plan else return true)
  })
}

// A plan gets a new revision just when its script, its start or its findings change, and nothing
// that was agreed about the old one carries over.
fn may_replace(old_plan: Plan, plan: Plan) -> Bool {
  if plan.title != old_plan.title { return false }
  if plan.script == old_plan.script and plan.start == old_plan.start {
    if plan.findings == old_plan.findings { return plan.revision == old_plan.revision }
    if not plan.is_checked() { return false }
  }

  plan.revision > old_plan.revision and plan.waivers.is_empty() and plan.poll is none
}
