# Reviews

## 2027-01-07, at 4b103e3

One bug was found, and it's only in the report's wording. No write broke a rule, except through
the gaps that are listed below.

### What was tried

All of it ran the built program against fake gateways, in real time.

- 600 controllers with mixed resolutions, behind six gateways that take 3 requests a second. Some
  refused, ignored or half took their writes, or answered 202 or 429. A rollout with a journal and
  then its undo kept the 2 K, the ten minutes, the resolutions and the rate limits.
- 5,000 controllers at one gateway (19 s), and 800 gateways with a limit of 256 open files.
- Plans with misspelled, repeated, huge and oddly written fields, and odd ids, URLs and IP addresses.
- Answers with extreme numbers, bad JSON, stalled bodies, cut headers and many forms of Retry-After.
- Journals reached through links, cut short, doubled, and moved, replaced or added to during a run.
- Six runs at once, reruns, signals, a kill, `nohup`, a plan from a pipe, and full or closed output.

Not tried: sleep, power cuts, setting the clock, a very slow disk, a request that reaches its gateway
over ten seconds late, and a gateway that speaks https.

### Bugs

1. **The report says "over a step outside" of a controller that's less than a step outside.**
   - Input: the default `step_kelvin` of 2, and a controller at 72.3 with
     `{"id": "A", "min": 55, "max": 70.5, "target": 68, "resolution": 1}`.
   - Right answer: `out of range`, with a detail that's true. A is only 1.8 K above its `max`. It
     gets no write because it's over 2 K from any whole degree within its limits, which is the other
     reason that README.md gives for that status.
   - What it did: the row and the progress line both say `over a step outside 55 to 70.5`. It's
     the same from below: at 68.5 with `min` 70.2, it says `over a step outside 70.2 to 90`.

### For the owner to decide

Each of these was seen. None is counted as a bug, since the documents allow it or you could fairly
want it. The ones that could hurt most come first in each list.

Changes that somebody may not want:
- **An undo writes to controllers that the rollout never moved.** One still at its original of 92,
  with `max` 90 and the line `92 90`, was sent 90. One still at 75.6, with resolution 1 and the line
  `75.6 74`, was sent 76. But at 75.6 with a last line of `74 72`, it's reported as drifted.
- **An undo silently skips a last line that has no line ending,** as an editor may leave it. With
  `A 72 70` and then an unended `B 72 70`, it put A back, left B at 70, erased B's only line and
  exited with 0. Should it warn?
- **A rerun ramps a controller that the last run left alone as drifted.** One set to 80 on site was
  sent 78 by the rerun, with no warning.
- **A change on site between a reading and its write is overwritten.** At one request in 5 s, a
  controller read at 71 and then set to 85 was sent 70, and reported as on target.
- **An undo overwrites a change within the last line** (71, after `72 70`), and with a journal that
  was reused it goes back to last season's first line, with no warning.

Steps that are sooner or larger than planned:
- **A rerun doesn't keep a `step_minutes` of over 15.** With 60, a run that was stopped and rerun
  wrote 78 and then 76 only 15 minutes apart.
- **Runs with different state folders don't know of each other.** Two wrote 78 and 76 a second apart.
- **A write that lands late shortens the ten minutes.** One that got a 202 and landed after seven
  minutes was eight minutes from the next.
- **A rounded step can exceed `step_kelvin`.** With steps of 1 and resolution 1, 75.4 was sent 74.

Gateways that are called too soon:
- **A gateway under two names gets both limits.** As `localhost` and `127.0.0.1`, with a limit of one
  a second, it got two requests 5 ms apart.
- **A Retry-After that's a date is read by this machine's clock.** A gateway whose clock was two
  minutes slow asked for a minute past its own Date header, and got three more requests in 1.1 s.
- **A Retry-After is lost if the headers break off after it,** or if the run is killed while the
  body is stalled. A 429 that asked for an hour and then broke off was retried after a second.
- **A fifth attempt at a throttled write doesn't go first.** After four 429s, another controller's
  first attempt went ahead. NOTES.md has this exception, and SPEC.md doesn't.

Reports that could mislead:
- **A refused read-back hides the write before it.** A controller took a write of 72, and its
  read-back got a 404. Its row has setpoint 74 and `status 404 on a read`, and doesn't mention 72.
- **An undo takes a controller's own rounding for drift.** At 71 after `69 70.5`, it's left there.
