# rollout

When the season turns, a district heating operator has to change the supply temperature at hundreds
of substations. This command does that gradually. You give it a target for each substation, and it
moves each controller's setpoint there by at most 2 K every ten minutes, without overloading the
gateways that the controllers sit behind. For each step it reads the controller, writes the next
setpoint and reads it back. At the end it reports the controllers that lag, refuse or drift.

## Trying it

From the top of this project, these commands build the program as tmp/main, and run a small plan
against a pretend gateway. They need Stet and Python 3.

    stet build
    python3 example/with_gateway.py tmp/main example/plan.json

The plan lists one gateway, and the three substations behind it:

```json
{
  "schedule": {"duration_minutes": 1},
  "gateways": [
    {
      "url": "http://127.0.0.1:18081",
      "max_requests": 3,
      "substations": [
        {"id": "N-001", "min": 55, "max": 90, "target": 70},
        {"id": "N-002", "min": 60, "max": 85, "target": 70.5},
        {"id": "N-003", "min": 55, "max": 90, "target": 70.5, "resolution": 1}
      ]
    }
  ]
}
```

The pretend controllers start at 72, so each needs just one step, and the run takes about three
seconds. It prints this, with the time in front of each line about a reading or a write:

    N-003 has its target rounded from 70.5 to 71
    N-001 at 72
    N-001 at 72: sent 70, not confirmed
    N-001 at 70, on target
    N-002 at 72
    N-002 at 72: sent 70.5, not confirmed
    N-002 at 70.5, on target
    N-003 at 72
    N-003 at 72: sent 71, not confirmed
    N-003 at 71, on target
    3 on target, 0 lagging, 0 refused, 0 drifted, 0 out of range

The example keeps its state in a temporary folder, so it doesn't hold back a real rollout.

## Running a rollout

Write a plan.json like the one above, with your own gateways and substations. Give it a
`duration_minutes` that allows ten minutes for each step, with time to spare for retries. Read
[Limits](#limits), and then run `tmp/main plan.json`.

| Field | Meaning | Default |
|-|-|-|
| `schedule.start` | When to begin, such as `"2027-04-12T06:00:00+02:00"` | as soon as it can |
| `schedule.duration_minutes` | How long after the start to stop trying, by the wall clock | required |
| `schedule.step_kelvin` | The size of a step, at most 2, and a multiple of every `resolution` | 2 |
| `schedule.step_minutes` | The time between steps, at least 10 | 10 |
| `url` | A gateway's http or https address | required |
| `max_requests` | The most reads and writes that the gateway takes in a window | required |
| `window_seconds` | That gateway's window | 1 |
| `id` | A substation's name at its gateway, which no other in the plan may have | required |
| `min`, `max`, `target` | Its limits and the setpoint to end at, in °C, with up to two decimal places | required |
| `resolution` | What a controller's setpoints have to be multiples of: 1, 0.5, 0.1 or 0.01 | 0.01 |

A target is rounded to the nearest multiple of its `resolution`, with halves away from zero, so
N-003's is 71, in the report too. A progress line gives both values. Each step is rounded in the
same way, but readings aren't, since a controller's panel can be set more finely.

Rounding goes the other way if the nearest multiple is outside `min` and `max`, or over 2 K from the
reading. So with resolution 1, the step down from 75.4 is to 74, and not 73. A plan is refused if a
substation's limits include no multiple.

Progress goes to standard error. The run ends when there's nothing left to write, when the time is
up, or at Ctrl-C. It then prints the controllers that aren't on target. If N-002 had turned down
its write, the example's report would have been this:

    SUBSTATION  STATUS   SETPOINT  TARGET  DETAIL
    N-002       refused  72        70.5    status 403 on writing 70.5

    2 on target, 0 lagging, 1 refused, 0 drifted, 0 out of range

| Status | Meaning |
|-|-|
| lagging | It hadn't been read at its target when the run ended. It was retried until then. |
| refused | A read or a write was turned down, or three writes in a row had no effect, so it was left alone. |
| drifted | Its setpoint changed in a way that no write explains, so it was left alone. |
| out of range | It's more than a step outside its limits, or over 2 K from any multiple of its `resolution` within them, so no write would be allowed. |

The exit code is 0 if all are on target, 1 if some aren't, 2 if the run couldn't start and 3 if the
report or a line of the journal couldn't be written.

To carry on after a run has stopped, run it again. It first waits until the last run's requests are
old enough, which takes up to 15 minutes unless a gateway's window is longer. A gateway that asked
for longer with Retry-After gets the rest of that, up to a day, while the others begin. A progress
line says until when, and if the run ends first, its controllers are lagging with the detail
`gateway asked to wait`.

Those waits, and allowing one run at a time, rely on the folder `$XDG_STATE_HOME/rollout` or
`~/.local/state/rollout`. **So run all rollouts for a network from one account on one machine,**
with `XDG_STATE_HOME` unset or always the same. A value that isn't an absolute path counts as unset.

## Keeping a journal, and undoing a rollout

    tmp/main --journal spring.journal plan.json

This runs the plan as usual. Before each attempt at a write, it saves a line with the time in UTC,
the substation, the reading that the write is based on and the setpoint to be sent:

    TIME SUBSTATION FROM TO
    2027-04-12T04:00:01Z N-001 76 74
    2027-04-12T04:10:03Z N-001 74 72.5

A missing or empty file is started and an existing one is continued, so give each rerun the same
file. A line may stand for a write that never went. If one can't be saved, its write isn't sent, and
the run stops, prints its report and exits with 3. A last line that was cut short is ignored, and
removed before the next is added. Any other line that doesn't fit the form refuses the run.

    tmp/main --undo spring.journal plan.json

This ramps each controller back to its original, which is the FROM of its first line. It's a run
like any other, except that the plan's targets and `start` aren't used. It adds its own writes to
the journal, so it can be stopped and rerun. The two options can't be given together.

- It covers the substations that are in both the plan and the journal, so a smaller plan undoes one
  district. It's refused if there are none, or if the journal is missing.
- If an original is outside the plan's `min` and `max`, the target is the nearer of them. Targets
  and steps are then rounded as in any run.
- A controller's first reading has to be its target, or lie between the FROM and TO of its last
  line. Otherwise somebody has changed it since, so it gets no write and is reported as drifted.

## Limits

### Setpoints and the report

- **On target can rest on an old reading.** A controller that was read at its target stays on target
  while its later reads time out or get a server error, even for hours.
- **The last step isn't watched for drift.** The run ends at the last read-back, so a controller
  that goes back seconds later is still reported as on target.
- **A write that lands very late can move a controller by over 2 K,** since later steps may have
  been made by then. One with no clear answer that lands over five minutes late can also be under
  ten minutes from the next.
- **A cache that hides its age can't be noticed.** Its old reading is taken as fresh, so a change on
  site can be overwritten, by over 2 K.
- A write follows a reading that's at most a minute plus two of its gateway's turns old, counting
  any time asleep. A change on site within that time is overwritten, and so is one during a sleep
  that begins just as the write is being sent. A turn is the window divided by `max_requests`.
- A controller that has drifted isn't pulled back in that run, since somebody may have changed it on
  purpose. The next run ramps it from where it is, and also tries the refused ones again.
- From a reading that isn't a multiple of the `resolution`, a rounded step can be larger than
  `step_kelvin`, by less than the resolution, though never larger than 2 K.

### Gateways

- **List each gateway under just one address.** One that has two host names, ports or paths is taken
  for two gateways. It gets both limits, and a Retry-After holds for only one of them.
- **A gateway that briefly answers 404 has its controllers refused for that run.** That goes for
  each one that's called meanwhile, as when the gateway restarts. Run the plan again to carry on.
- A Retry-After that's a date is read by this machine's clock. If the gateway's clock is behind
  that, the gateway is called too soon.
- A Retry-After is saved once its answer has ended. A kill or a power cut at that moment loses it.
- A request that reaches its gateway over ten seconds late can put it one over its limit.
- A write that's throttled or can't connect takes its gateway's next turn three times. It then waits
  a minute, and later ten, and also until every controller that fell due before it has been served.
  Its gateway still gets every wait that it asks for, so each such controller can hold up the others
  for four of those waits at first, and then for one more at each further attempt.

### Runs and reruns

- **A rerun doesn't keep a `step_minutes` of over 15.** Its first write to a controller can come 15
  minutes after the last run's, so wait out the rest yourself.
- **Don't set the clock forward between runs.** That shortens the waits, so writes can be under ten
  minutes apart, and a gateway can get too many requests or be called early. Setting it back
  never shortens a wait.
- **A run stalls while nobody reads its progress,** as when standard error goes to a pager. Leave it
  on the terminal, or send it to a file.
- A run can linger if the machine wakes from sleep after the schedule's end. It sends nothing more,
  but may not print its report for hours. Ctrl-C ends it.

### Journals and undo

- **Give each district its own journal if their ids can be the same.** A journal knows controllers
  by id alone, so an undo mixes up two districts that share a journal and an id. It can ramp one's
  controller to the other's original.
- **Use a new journal for each new rollout.** An undo goes back to the first line, however old that
  is, and even if its write never went.
- **An undo can't notice a change within a controller's last line.** If that ends `72 70`, and the
  site has since set 71 or 72, it's ramped back like the rest.
- An undo takes a controller's own rounding for drift, if that went past its last line. One that was
  sent 70.5 from 69 before it had a `resolution`, and went to 71, is left alone.
- Lines are saved one at a time, with two syncs each. On a disk so slow that a write waits over a
  minute for its line, its reading can grow too old, and it isn't sent.

## What a gateway has to answer

    GET {url}/controllers/{id}/setpoint                        200 {"setpoint": 72.5}
    PUT {url}/controllers/{id}/setpoint  {"setpoint": 70.50}   200, 201 or 204, once it's done

A 429 means that the request was throttled and not passed on. Any other 4xx but 408 is a refusal.
After any other answer, such as a 202, or ten seconds without one, a write may have happened or may
still happen, so the next waits five minutes more. A status counts even if the rest of the answer
breaks off, and only the first 64 KiB of a body are read. A reading may have any number of
decimal places, and is rounded to the nearest hundredth. Redirects aren't followed. There's no
sign-in, and a plan is refused if a URL has a user or a password.

Every read carries `Cache-Control: no-cache`. If a successful answer has any `Age` but 0, the read
has failed, with the detail `cached answer`, and is retried like any other.

## What's proved and what's tested

In short, it's proved that a run keeps to the 2 K, the ten minutes, your `min` and `max`, and each
gateway's rate. It's only tested that controllers do reach their targets, and that the waits hold
from one run to the next.

### Proved

These hold within one run, whatever the gateways answer. They're about what the program sends, by
this machine's clocks. [Limits](#limits) says how a slow network or a cache can still defeat them.

- **Steps are small.** Every setpoint sent is within 2 K of that controller's latest reading, and
  moves toward its target without passing it.
- **Limits are kept.** Every setpoint sent is within the substation's `min` and `max`, and is a
  multiple of its `resolution`.
- **Steps are slow.** After a write that may have reached it, a controller gets no other until it
  has been read again and ten minutes have passed. It gets at most three such writes in a row unless
  a reading shows that it has moved.
- **Gateways aren't overloaded.** Each request follows the gateway's last answer by at least its
  window divided by `max_requests`, and by any wait that it asked for. Reading that wait from
  Retry-After is only tested.
- **Retries go first.** If a retried write is ready when a gateway's turn comes, the turn goes to a
  retried write. When one becomes ready, and that nobody is shut out, are only tested.
- **The schedule is kept.** A run doesn't begin until it has seen the clock reach its `start`, and
  makes no request whose turn comes after its end.
- **The report doesn't flatter.** A controller only counts as on target if its latest reading was
  its target, and the exit code is only 0 if that's true of them all.
- **A journal misses no write.** If the run keeps one, a write is only sent once its line is on the
  disk. That the line has the right text is only tested.
- **An undo leaves other changes alone.** It only writes to a controller whose first reading was its
  target, or lay within its last line.

`stet prove --list-claims` lists these claims in full, along with finer ones.

### Only tested

- Controllers reach their targets, and a run doesn't give up early. A run that sent nothing would
  meet the proofs.
- Only one run goes at a time, and the ten minutes, the rate limits and a Retry-After hold from one
  run to the next. It's proved that a run waits out the last one's note and saves its own, but the
  runs are only tested together, with interrupts, kills and a clock that's set back.
- The plan, the options, the journal and the gateways' answers are read correctly, including that
  an answer is cached. Each request names the right controller, and is sent just once. The proofs
  rely on all of these.
- The plan's step size and interval are the ones used, and a reading is no older than Limits says.
- A journal still opens after a kill, a power cut or a full disk, and a line that can't be saved
  stops the run.
- Each controller that isn't on target gets the right status and detail, and a refusal doesn't
  repeat a URL's password.

Most tests run the program against simulated gateways. The scripts in test/ run the built program
against up to 600 controllers on this machine. Sleep, power cuts and setting the clock are only
simulated.

## Working on it

`stet prove --thorough` and then `stet test --thorough --scripts` check everything but
slow/two_steps.sh, which takes the built program, `$PROGRAM`, through two steps in real time.
SPEC.md is the owner's brief, and NOTES.md has the numbered rules and the finer points.

| Where | What's there |
|-|-|
| src/main.stet | The command, and the wait to begin |
| src/rollout.stet, requests.stet, ending.stet | Each gateway's turns, their requests and the schedule's end |
| src/controller.stet, turns.stet, ramp.stet | What a controller needs next, who goes first, and how far a step goes |
| src/gateway.stet | The HTTP calls, and what each answer means |
| src/handover.stet, retry_after.stet | The waits that carry over to the next run |
| src/journal.stet, history.stet, undo.stet | The journal's file, its text, and the undo |
| src/rules.stet, src/proofs/ | The terms that the claims are written in |
| src/main.tests, src/end_to_end/, src/harness/ | The tests of the whole program, and their fakes and helpers |
