# Spacecraft command plan clearance

An HTTP service that steps through a spacecraft's command plan, finds broken operating rules, and
collects waivers before the final readiness poll.
