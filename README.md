# rollout

Ramps the supply temperature setpoints of district heating substations to new targets, through
rate-limited gateways, by at most 2 K every ten minutes. Each step reads the controller, writes the
next setpoint and reads it back. At the end it reports the controllers that lag, refuse or drift.

## Running it

Build it with `stet build`, which writes tmp/main. Put your gateways and substations in plan.json:

```json
{
  "schedule": {"duration_minutes": 240},
  "gateways": [
    {
      "url": "http://127.0.0.1:8081",
      "max_requests": 3,
      "substations": [
        {"id": "N-001", "min": 55, "max": 90, "target": 68},
        {"id": "N-002", "min": 60, "max": 85, "target": 70.5}
      ]
    }
  ]
}
```

    tmp/main plan.json

| Field | Meaning | Default |
|-|-|-|
| `schedule.start` | When to begin, such as `"2027-04-12T06:00:00+02:00"` | as soon as it can |
| `schedule.duration_minutes` | How long after the start to stop trying | required |
| `schedule.step_kelvin` | The size of a step, at most 2 | 2 |
| `schedule.step_minutes` | The time between steps, at least 10 | 10 |
| `max_requests` | The most reads and writes that the gateway takes in a window | required |
| `window_seconds` | That gateway's window | 1 |
| `min`, `max`, `target` | In °C, with up to two decimal places | required |

Progress goes to standard error. The run ends when there's nothing left to write, when the time is
up, or at Ctrl-C. It then prints the controllers that aren't on target:

    SUBSTATION  STATUS   SETPOINT  TARGET  DETAIL
    N-002       refused  72        70.5    status 403 on writing 70.5

    1 on target, 0 lagging, 1 refused, 0 drifted, 0 out of range

| Status | Meaning |
|-|-|
| lagging | It hadn't been read at its target when the run ended. It was retried until then. |
| refused | A read or a write was turned down, so it was left alone. |
| drifted | Its setpoint changed in a way that no write explains, so it was left alone. |
| out of range | It's more than a step outside its limits, so no write would be allowed. |

The exit code is 0 if all are on target, 1 if some aren't, 2 if the run couldn't start and 3 if the
report couldn't be written.

To carry on after a run has stopped, run it again. It first waits, for up to 15 minutes, until the
last run's writes are old enough. That, and allowing one run at a time, rely on the folder
`$XDG_STATE_HOME/rollout` or `~/.local/state/rollout`. **So run all rollouts for a network from one
account on one machine,** and list each gateway under just one address.

## What a gateway has to answer

    GET {url}/controllers/{id}/setpoint                        200 {"setpoint": 72.5}
    PUT {url}/controllers/{id}/setpoint  {"setpoint": 70.50}   any 2xx

A 429 means that the request was throttled and not passed on. Any other 4xx but 408 is a refusal.
After any other failure, or ten seconds without an answer, a write may have happened.

## What's proved and what's tested

Proved, of the one function that sends requests (`serve` in src/rollout.stet):
- Every setpoint sent is within 2 K of that controller's latest reading, and within its minimum and
  maximum.
- After a write that may have reached a controller, a run sends it no other until ten minutes have
  passed and it has been read again. Telling from an HTTP answer whether a write may have reached it
  is only tested.
- A write moves toward the target and never past it, by a whole step unless it reaches the target.

Also proved:
- If a retried write is ready when a gateway's turn is given out, the turn goes to a retried write.
  Which writes count as retries, and when they're ready, is only tested.

Only tested, against simulated gateways, and with the built program against 600 controllers
(test/network.py, and slow/two_steps.sh in real time):
- No gateway gets more requests than its limit, or a burst.
- The ten minutes also hold from one run to the next, through kills and power cuts.
- The plan is read correctly, and so are the setpoints in HTTP requests and answers.
- Controllers reach their targets, nothing is written outside the schedule, and the report is right.

The plan's limits are checked when it's read. NOTES.md has what these rules assume of the network.
