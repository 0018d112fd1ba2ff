# Notes

## Open questions
None.

## Rules that must always hold
Comments in the code refer to these by number.

1. No write moves a controller's setpoint more than 2 K from its last confirmed value.
2. No two writes to one controller are less than ten minutes apart, even if the tool is restarted.
3. Every setpoint sent lies within that substation's minimum and maximum.
4. A write that failed and is retried takes its gateway's next turn, ahead of first attempts, but it never shuts the other controllers out. So once it has gone undelivered four times in a row, each further attempt waits for its back-off, and also until every controller that fell due before it has been served: its read, and any write and read-back.
5. No gateway ever receives more requests than its limit allows in any window.
6. Each write is read back before the next write to that controller.
7. A controller is only reported as on target if its latest reading was the target.
8. No write is based on an old reading, even after the machine has slept, and no write or report rests on one that says it's an old copy.
9. A controller gets at most three writes in a row that have no effect in one run.
10. A gateway that asks to wait with Retry-After gets that wait, even if the tool is restarted.
11. With a journal, no write is ever sent that the journal doesn't already have.
12. However often a rollout or its undo is stopped, even by a power cut or a full disk, the journal still opens and gives the same originals.
13. An undo never writes to a controller whose setpoint the journal can't explain.
14. Every setpoint sent is a multiple of its substation's resolution. Where the plan gives none, rounding changes no target or step.
15. However the clock is set back, a run never begins before its `start`, and never runs out of time before its end.

## Other rules
These are the ones that neither SPEC.md nor README.md gives.

### Plans
- A plan is refused if it has an unknown field, no substations, a gateway or an id that appears twice, an id that has a space or a slash or that a server might decode into another path (such as `%2e%2e`), or a schedule that runs out before the run could begin.
- A target has to be within its limits before it's rounded. A number that has over two decimal places is refused, and never rounded to fit.
- Two URLs are the same gateway if they differ only in the host's case or final dot, how an IP address is written, extra slashes or percent-encoding in the path.
- A message that refuses a URL, even for being listed twice, has `...` in place of all that's before its last `@`. An `@` that follows a `/`, `?` or `#` doesn't mark a user, and progress lines show an accepted URL in full.

### Readings
- A reading's halves are rounded away from zero, once, and that hundredth is its value for every rule and in the report.
- A reading's age counts from its request. Setting the clock back doesn't make it younger, and setting it forward may cost an extra read.
- An Age that's blank or isn't a number makes an answer cached too. If there are several, they all have to be 0. The Age of an error, or of a write's answer, is ignored.
- A reading is drift unless it lies between the previous reading and a write that's still unconfirmed. There's no tolerance.
- A controller that has reached its target is read again at each interval until the run ends, to notice drift.
- A controller that's more than `step_kelvin` outside its limits is out of range, even if rounding would bring its step inside.

### Retries
- A write that can't have reached the controller (a 429, or no connection) is undelivered, and doesn't count toward the ten minutes. Any other counts, from its answer. A refused write isn't retried, but holds back the next run.
- A write that its read-back doesn't show is retried once its interval is over, from the value that's read then. If a retry needs a new reading, that read goes ahead of first attempts too.
- A write has had no effect if the reading that the next would be based on shows the setpoint unchanged. After a third, that reading is always taken once the fourth is due, and the controller is then refused for this run. An undelivered write neither counts nor clears the count, and any movement clears it.
- A failed read, or an undelivered write, is tried again at once three times, then three times a minute apart, and then every ten minutes. A controller whose last four reads failed loses its priority until one succeeds.
- In rule 4, an attempt falls due when its back-off ends, and any read that it needs waits with it. Once the earlier controllers have been served, it goes ahead of first attempts again. An earlier one whose request fails keeps its place while that's retried at once, and loses it when it backs off.

### Gateways
- A gateway gets one request at a time, so one that's slow to answer has slower ramps.
- If a connection breaks with no answer, its gateway gets nothing for ten seconds.
- After any failure with Retry-After, a gateway gets nothing for that long, up to a day. After a 429 without one, it gets nothing for one window.
- A gateway's wait holds in later runs of any plan, and runs down during their wait to begin. It doesn't move the schedule's end. Setting the clock back between runs can make it start again, but no run waits longer than was asked.
- If a gateway's wait can't be saved, the run says so, carries on, and tries again when it ends. If its note can't be understood, the gateway is left alone for a day.

### Beginning and ending
- A `HOME` that isn't an absolute path counts as unset. If that leaves no state folder, the run is refused.
- A run keeps other runs out while it waits for its schedule to start.
- The wait between runs covers the rest of each controller's interval, up to 15 minutes, and the last plan's longest window plus ten seconds. If the last run was killed, or its note can't be understood, the next waits 15 minutes, or for the longest window that it knows of plus ten seconds if that's longer.
- A run with no `start`, such as an undo, begins as soon as it has waited out the last run, even if the clock is set back meanwhile. The time of its end is fixed before that wait.
- A run that has begun carries on if the clock is set back, even to before its `start`, and its steps keep their full interval.
- Time that the machine spends asleep counts toward the schedule's end, but not toward a step's interval or a wait that the run is sitting out. It does come off the wait that a gateway carries into the next run.
- A write that the schedule's end or a signal cuts off counts as sent with no clear answer, even if it was still connecting. Its detail ends with `no response in time` at the schedule's end, and otherwise with `canceled locally`.
- After a signal, the tool prints its report and then ends by that signal.

### The journal and undo
- A write's line is saved when its turn comes, and the turn is then judged again. If the reading has grown old, the schedule has ended or a retry has fallen due, the write isn't sent, and it gets another line if it's tried later.
- A journal's line has to be spelled just as the tool writes it, so `76.0`, a time with a fraction or an offset, a blank line and CR LF all refuse the run. A file that has only the heading, with no line ending, counts as empty.
- A journal has to be a regular file that can be written, even for an undo with nothing to write. It's checked, and a new one is given its heading, before the run looks for another run or at its schedule.
- A journal that's moved, removed, replaced, cut or added to during a run stops the run at its next line, as a full disk does. Requests that are under way at other gateways are then cut off, as at Ctrl-C.
- An undo has one progress line for bringing an original within the limits, and another for rounding it. The plan's own targets get no line.
- An undo judges only a controller's first reading by the journal, and later ones by the usual rule for drift. One that the journal can't explain is drifted even if it's also out of range.
- An undo judges a first reading by the rounded target. So a controller that's back at an original of 75.6, with resolution 1, is sent 76 if its last line includes 75.6, and is drifted otherwise.
