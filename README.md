# Spacecraft command plan clearance

An HTTP service that steps through a spacecraft's command plan, finds broken operating rules, and
collects waivers before the final readiness poll.

A controller writes a plan of timed commands. Each violation goes to the specialist who owns its
rule, who corrects the plan or waives the violation. The flight director then polls every affected
position, and releases a fixed command list. Plans are flown back to back, so each is checked from
where the preceding one ends. A change to a plan, or to its start, makes a new *revision*, which has
no waivers and no poll.

## Running it

    stet build
    ADMIN_NAME=admin ADMIN_PASSWORD='a long password' tmp/main

It listens on 127.0.0.1:8080 and saves to data/, unless you set HOST, PORT or DATA. In another
shell, seat a crew, and clear a plan that switches the camera on before it's warm:

```sh
url=127.0.0.1:8080
field() { python3 -c "import json, sys; print(json.load(sys.stdin)['$1'])"; }
enter() { curl -s $url/$1 --json '{"name": "'$2'", "password": "a long password"}'; }
as() { token=${!1}; shift; curl -s -w '\n' -H "Authorization: Bearer $token" "$@"; }

admin=$(enter login admin | field token)
for position in controller director power thermal guidance payload; do
  account=$(enter join $position)
  declare $position=$(field token <<<"$account")
  as admin -X PUT $url/crew/$(field id <<<"$account") --json '{"position": "'$position'"}'
done

as controller $url/plans --json '{"title": "First light", "duration": 1200, "commands": [
  {"at": 0, "action": "heater_on"}, {"at": 1, "action": "point_target"},
  {"at": 900, "action": "camera_on"}, {"at": 1050, "action": "take_image"}]}'
as thermal $url/inbox
as thermal $url/plans/1/waivers --json '{"revision": 1, "violation": 0, "reason": "Only 2 °C short."}'
as director $url/plans/1/poll --json '{"revision": 1}'
for position in power thermal guidance payload; do
  as $position $url/plans/1/answers --json '{"revision": 1, "vote": "yes"}'
done
as director $url/plans/1/release --json '{"revision": 1}'
```

## Routes

| Route | Who | Body, and what it does |
|-|-|-|
| `POST /join`, `/login` | anyone | `name`, `password`. Returns `id` and `token`. `POST /logout` ends the session |
| `PUT /crew/:id` | admin | `position`. `DELETE` takes it away |
| `GET /crew` | admin, crew | Who holds each position |
| `POST /plans` | controller | `title`, `duration`, `commands`. Adds a plan after the last |
| `GET /plans`, `/plans/:number` | crew | The plans, or one with its violations, waivers and poll |
| `GET /plans/:number/steps` | crew | The spacecraft's state after each command |
| `PUT /plans/:number` | controller, or the owner of a rule it breaks | `revision`, `duration`, `commands` |
| `DELETE /plans/:number?revision=` | controller, director | Discards it |
| `GET /inbox` | crew | Your open violations, and the polls that wait for you |
| `POST /plans/:number/waivers` | the rule's owner | `revision`, `violation`, `reason` |
| `DELETE /plans/:number/waivers/:violation?revision=` | the rule's owner | Withdraws the waiver |
| `POST /plans/:number/poll` | director | `revision`. Every violation has to be waived first |
| `POST /plans/:number/answers` | an affected position | `revision`, `vote` (`yes` or `no`), and an optional `note` |
| `POST /plans/:number/release` | director | `revision`. Returns the command list, in mission time |
| `GET /plans/:number/release` | crew | That list again |

Times are whole seconds: `at`, `from` and `until` count from the plan's start, and `mission_time`
from the mission's. `/plans` and `/inbox` come in pages, so pass a page's `next` as `?from=`. A
refusal looks like `{"error": "stale_revision", "message": "…"}`. A write that's repeated under the
same `idempotency-key` header is only done once.

## The spacecraft

The commands are `heater_on`, `heater_off`, `camera_on`, `camera_off`, `take_image`, `radio_on`,
`radio_off`, `point_sun`, `point_earth` and `point_target`. The mission begins facing the Sun, with
everything off, a full battery and a camera at −20 °C.

- A slew to face somewhere else takes 120 seconds.
- The battery holds 720,000 J, and is supplied 200 W when settled on the Sun. The craft always draws
  40 W, and a slew adds 20, the camera 30, the heater 60 and the radio 80.
- The camera warms by 0.02 °C a second with the heater on, and otherwise cools by 0.01 °C. It stays
  between −20 and 60 °C.

| Rule | Owner | It's broken |
|-|-|-|
| `low_battery` | power | while the charge is under 30% |
| `flat_battery` | power | while there's no charge |
| `cold_camera` | thermal | while the camera is on below 0 °C |
| `hot_camera` | thermal | while the camera is over 40 °C |
| `slew_interrupted` | guidance | by each slew that begins during another |
| `image_off_target` | guidance | by each image taken when not settled on the target |
| `sun_in_camera` | payload | while the camera is on, facing the Sun or slewing |
| `image_camera_off` | payload | by each image taken with the camera off |
| `radio_off_earth` | comms | while the radio is on, and not settled on the Earth |

## How it's checked

**Proved**
- The checker skips over quiet stretches, yet flags exactly the seconds and rules that stepping
  through every second would, and ends in the same state. Each violation goes to its rule's owner.
- In any second without a violation, the battery ends at 30% or more, and a camera that's on ends
  between 0 and 40 °C and isn't pointed at the Sun.
- A waiver is signed for the violation's owner, and waiving adds just that one, to the revision
  that was named. Nothing is polled or released with a violation that isn't waived.
- A release is signed for the director, and has a yes from every affected position. Those include
  power, each violation's owner, and each specialist whose equipment is commanded.
- Changing a plan's commands, duration or start makes a new revision, freshly checked, with no
  waivers and no answers.
- No route changes or removes a released plan. This proof trusts the store's library.

**Checked on every write,** which is refused otherwise
- Each plan starts where the preceding one ends, and plans are released in order.
- People sign only for themselves, in a position that they hold, and only an admin assigns those.
- Each yes in a release is from the person who holds that position then.

**Only tested**
- That the spacecraft's numbers, the rules, their owners and each command's specialist are as above.
  The checker is also compared with a separate model, including where one violation ends and the
  next begins.
- That equipment left running affects its specialist, and who may write, revise or discard a plan.
- What replies hold, including the inbox and the command list, and that only the crew can read them.
- Races, crashes and a full disk, in simulation, and the largest plans, on the built server.
