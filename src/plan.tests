// The plan as a build with another spacecraft or other rules might have saved it.
pub fn with_findings(plan: Plan, findings: Findings) -> Plan {
  Plan { ..plan, findings, waivers: Map(), poll: none, released: none }
}

// The plan with a title that an earlier build might have taken.
pub fn with_title(plan: Plan, title: Title) -> Plan { Plan { ..plan, title } }

// Nothing in this stands in the way of the plan's release.
pub fn all_clear_for(plan: Plan) -> MissionStatus {
  MissionStatus {
    is_preceding_released: true,
    has_open_warnings: false,
    predicted_start: plan.start.craft,
  }
}
