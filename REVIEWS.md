# Reviews

## 2027-01-07, at 4b103e3

One bug was found, and it's only in the report's wording. No write broke a rule, except through
the gaps that are listed below.

### What was tried

All of it ran the built program against fake gateways, in real time.

- 600 controllers with mixed resolutions, behind six gateways that take 3 requests a second. Some
  refused, ignored or half took their writes, or answered 202 or 429. A rollout with a journal and
  then its undo kept the 2 K, the ten minutes, the resolutions and the rate limits.
- 5,000 controllers at one gateway (19 s), and 800 gateways with a limit of 256 open files.
- Plans with misspelled, repeated, huge and oddly written fields, and odd ids, URLs and IP addresses.
- Answers with extreme numbers, bad JSON, stalled bodies, cut headers and many forms of Retry-After.
- Journals reached through links, cut short, doubled, and moved, replaced or added to during a run.
- Six runs at once, reruns, signals, a kill, `nohup`, a plan from a pipe, and full or closed output.

Not tried: sleep, power cuts, setting the clock, a very slow disk, a request that reaches its gateway
over ten seconds late, and a gateway that speaks https.

### Bugs

1. **The report says "over a step outside" of a controller that's less than a step outside.**
   - Input: the default `step_kelvin` of 2, and a controller at 72.3 with
     `{"id": "A", "min": 55, "max": 70.5, "target": 68, "resolution": 1}`.
   - Right answer: `out of range`, with a detail that's true. A is only 1.8 K above its `max`. It
     gets no write because it's over 2 K from any whole degree within its limits, which is the other
     reason that README.md gives for that status.
   - What it did: the row and the progress line both say `over a step outside 55 to 70.5`. It's
     the same from below: at 68.5 with `min` 70.2, it says `over a step outside 70.2 to 90`.

### For the owner to decide

Each of these was seen. None is counted as a bug, since the documents allow it or you could fairly
want it. The ones that could hurt most come first in each list.

Changes that somebody may not want:
- **An undo writes to controllers that the rollout never moved.** One still at its original of 92,
  with `max` 90 and the line `92 90`, was sent 90. One still at 75.6, with resolution 1 and the line
  `75.6 74`, was sent 76. But at 75.6 with a last line of `74 72`, it's reported as drifted.
- **An undo silently skips a last line that has no line ending,** as an editor may leave it. With
  `A 72 70` and then an unended `B 72 70`, it put A back, left B at 70, erased B's only line and
  exited with 0. Should it warn?
- **A rerun ramps a controller that the last run left alone as drifted.** One set to 80 on site was
  sent 78 by the rerun, with no warning.
- **A change on site between a reading and its write is overwritten.** At one request in 5 s, a
  controller read at 71 and then set to 85 was sent 70, and reported as on target.
- **An undo overwrites a change within the last line** (71, after `72 70`), and with a journal that
  was reused it goes back to last season's first line, with no warning.

Steps that are sooner or larger than planned:
- **A rerun doesn't keep a `step_minutes` of over 15.** With 60, a run that was stopped and rerun
  wrote 78 and then 76 only 15 minutes apart.
- **Runs with different state folders don't know of each other.** Two wrote 78 and 76 a second apart.
- **A write that lands late shortens the ten minutes.** One that got a 202 and landed after seven
  minutes was eight minutes from the next.
- **A rounded step can exceed `step_kelvin`.** With steps of 1 and resolution 1, 75.4 was sent 74.

Gateways that are called too soon:
- **A gateway under two names gets both limits.** As `localhost` and `127.0.0.1`, with a limit of one
  a second, it got two requests 5 ms apart.
- **A Retry-After that's a date is read by this machine's clock.** A gateway whose clock was two
  minutes slow asked for a minute past its own Date header, and got three more requests in 1.1 s.
- **A Retry-After is lost if the headers break off after it,** or if the run is killed while the
  body is stalled. A 429 that asked for an hour and then broke off was retried after a second.
- **A fifth attempt at a throttled write doesn't go first.** After four 429s, another controller's
  first attempt went ahead. NOTES.md has this exception, and SPEC.md doesn't.

Reports that could mislead:
- **A refused read-back hides the write before it.** A controller took a write of 72, and its
  read-back got a 404. Its row has setpoint 74 and `status 404 on a read`, and doesn't mention 72.
- **An undo takes a controller's own rounding for drift.** At 71 after `69 70.5`, it's left there.

## 2027-01-07, second review, at 1d3e38c

Three more bugs were found. One can stall a whole gateway, and two need the clock to be set back.
The program hasn't changed since the review above, so its bug and gaps still stand.

### What was tried

All of it ran the built program against fake gateways. For the long runs, a debugger skipped the
program's idle time and changed what its clocks said, which stood in for sleep and a set clock.

- Sleep, and the clock set either way, during the waits to begin, a ramp and a Retry-After.
- 120 random networks, each with three runs of a rollout and three of its undo, through failed
  requests, kills, sleep and a clock set back. All 18,917 requests kept the 2 K, the ten minutes, the
  limits, the resolutions, the rate limits and Retry-After. Each write had a fresh reading and a
  journal line, and every controller ended at its original.
- A kill, an I/O error or a full disk at each of a run's first writes, syncs and renames, and then
  an undo. Syncs of up to 100 s, and a journal of a million lines (read in about a second).
- https, with 300 gateways at once, an untrusted certificate, and a client certificate demanded.
  Answers that are chunked, follow a 1xx, have no length or come from a cache.
- A run that's suspended, or whose progress nobody reads, while a write is connecting. It rightly
  read again before writing.
- A few controllers that are always throttled, or never answer, among good ones.

Not tried: a real sleep or power cut, and a request that arrives late enough to break a rate limit.

### Bugs

1. **One throttled controller can keep the rest of its gateway from ever getting a turn.**
   - Input: A and B, in that order, are at 76 with target 70, behind a gateway that takes 3 requests
     a second. The run lasts 480 minutes. The gateway answers each write to A with 429 and
     `Retry-After: 600`, and would answer anything else normally.
   - Right answer: A is lagging and B is on target. README.md says that a throttled write takes the
     next turn three times, and "then waits a minute, and later ten, while other controllers go
     ahead". Rule 4's "until it's due again" can be read to allow what happened, but an earlier
     ticket called it a fault that broken controllers starve working ones.
   - What it did: A got 48 reads and 48 writes, and B got no request in eight hours. B's row is
     `lagging` at `unknown`, with no detail. A rerun did the same. With `Retry-After: 590`, B reached
     70 in 89 minutes.
   - It needs no Retry-After. At 180 requests in 60 seconds, ten controllers whose writes got a plain
     429 took all 926 requests, and the five good ones after them got none.

2. **A rerun writes before its schedule's start, if the clock is set back while it waits.**
   - Input: a run ends with a write at 20:13. The next is launched at once, with `start` at 20:21.
     While it's "waiting until" 20:23, the clock is set back an hour, as when a fast one is corrected.
   - Right answer: nothing is sent until the clock says 20:21. README.md says that a run waits for its
     schedule's start, under what's proved, and that setting the clock back "never shortens a wait".
     With no run before it, the program does wait until 20:21.
   - What it did: it wrote 72 at 19:23 and 70 at 19:33, by its own progress lines, and exited with 0.

3. **A run ends before its schedule does, if the clock is set back during it.**
   - Input: A is at 90 with target 70. `start` is 20:13 and `duration_minutes` is 60. Twelve minutes
     in, the clock is set back an hour.
   - Right answer: it goes on until the clock says 21:13, which is long enough for A to reach 70.
     NOTES.md says "The schedule ends by the wall clock". You may prefer to change that sentence.
   - What it did: it stopped when the clock said 20:13, with A lagging at 78, and exited with 1.

### For the owner to decide

Each of these was seen, and none is counted as a bug. Those that could hurt most come first.

Changes that somebody may not want:
- **A cached reading is taken as fresh.** Reads don't ask to bypass a cache, and an answer's Age is
  ignored. A controller that had been set to 85 on site was read as 74 with `Age: 599`. It was sent
  72, a drop of 13 K, and ended on target. Is there a cache in front of any gateway?
- **An undo mixes up two districts that share a journal and an id.** Two plans each had a `001`, at
  different gateways. One went from 76 to 74, and then the other from 66 to 64. The second's undo
  took it up to 76, which is 10 K above its own original, and exited with 0.
- **A very late write can move a controller by over 2 K.** A write of 74 got a 504 and landed 40
  minutes later, when the controller was at 70. It was then reported as drifted. README.md only warns
  that such a write can shorten the ten minutes.

Reports that could mislead:
- **On target can rest on a reading that's hours old.** A was read at its target, and its next 14
  reads, over 90 minutes, got a 503 while it was at 85. The report had no row for it, and the exit
  code was 0. Only a progress line said `on target: status 503`.
- **The last steps aren't watched for drift.** The run ends at the last read-back. A controller that
  went back to its old setpoint three seconds after its write was on target, with exit code 0.
- **Ctrl-C loses the report on a disk that takes 3 s to sync.** At 1 s, it was printed.

Runs that stall or give up:
- **A run stops sending while nobody reads its progress.** With standard error going to a full
  pipe, as under a pager, no gateway got a request until it was read again, over 80 s later.
- **Two minutes of 404s end a rollout.** A gateway that answered so, as one might while restarting,
  had all 100 of its controllers refused partway down. Half an hour of 503s on writes had a
  controller refused too, with `3 writes of 74 had no effect` and no mention of the 503.
- **Controllers with nothing to write slow down the rest.** At one request in ten seconds, watching
  195 that were on target made five others' steps 38 minutes apart, and they lagged. At 3 a second,
  100 that never answered made steps 26 minutes apart.
- **Sleep during the wait to begin can use up a schedule that has no `start`.** A 60-minute undo
  slept for two hours, finished its wait and sent nothing. Its row was `lagging`, with no detail.
- **A run that wakes after its schedule's end can linger.** A four-hour run slept for eight hours
  during a long Retry-After, and printed its report four hours after waking.
- **A Retry-After is cut short if the clock is set forward during a run that's then killed.** A
  gateway that asked for two hours was called after 32 minutes. README.md only warns of setting it
  between runs.
- **With syncs of 31 s, a run with a journal never writes.** It saved 57 lines in an hour and sent
  none of them. README.md gives that limit, but neither the progress lines nor the report say why.
