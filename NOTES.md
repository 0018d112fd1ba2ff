# Notes

## Open questions
None.

## Rules that must always hold
1. No write moves a controller's setpoint more than 2 K from its last confirmed value.
2. No two writes to one controller are less than ten minutes apart, even if the tool is restarted.
3. Every setpoint sent lies within that substation's minimum and maximum.
4. A write that failed and is retried takes its gateway's next turn, ahead of first attempts. The exception is one that has gone undelivered four times in a row: each further attempt waits for its back-off, and also until every controller that fell due before it has been served: its read, and any write and read-back.
5. No gateway ever receives more requests than its limit allows in any window.
6. Each write is read back before the next write to that controller.
7. A controller is only reported as on target if its latest reading was the target.
8. No write is based on an old reading, even after the machine has slept.
9. A controller gets at most three writes in a row that have no effect in one run.
10. A gateway that asks for quiet gets it, even if the tool is restarted.
11. With a journal, no write is ever sent that the journal doesn't already have.
12. However often a rollout or its undo is stopped, even by a power cut or a full disk, the journal still opens and gives the same originals.
13. An undo never writes to a controller whose setpoint the journal can't explain.
14. Every setpoint sent is a multiple of its substation's resolution.
15. A plan that gives no resolution has none of its targets or steps changed by rounding.
16. No write or report rests on a reading that says it's an old copy.
17. Controllers whose writes keep going undelivered can delay the others at their gateway, but never shut them out.
18. However the clock is set back, a run never begins before its `start`, and never runs out of time before its end.

## Other rules
- A write that can't have reached the controller (a 429, or no connection) doesn't count toward the ten minutes, and can be retried at the next turn. Any other counts, so its retry waits out the interval, and then goes first. A refused write isn't retried, but holds back the next run.
- Gateways speak the protocol in README.md, which has no sign-in.
- A controller that drifts is reported and left alone, since somebody on site may have changed it on purpose.
- Rule 5 allows a request ten seconds to reach its gateway. Rule 2 takes a 200, 201 or 204 to mean that the controller has the write, and allows one with no clear answer five minutes to land.
- The waits between runs are measured by the wall clock, so setting it forward between runs shortens them. Rules 2, 5 and 10 assume that it isn't.
- A gateway gets one request at a time. The next follows the answer by at least its window divided by `max_requests`, so a slow gateway's ramps take longer.
- If a connection breaks with no answer, its gateway gets nothing for ten seconds.
- After a failure with Retry-After, a gateway gets nothing for that long, up to a day. After a 429 without one, it gets nothing for one window.
- A gateway's wait holds in later runs of any plan, for that gateway alone, and runs down during their wait to begin. It doesn't move the schedule's end. Setting the clock back between runs can make it start again, but no run waits longer than was asked.
- If a gateway's wait can't be saved, the run says so, carries on, and tries again when it ends. If its note can't be understood, the gateway is left alone for a day.
- A write needs a reading that's at most a minute plus two turns old, where a turn is the gateway's window divided by `max_requests`. Its age counts from the request, and includes time asleep. Setting the clock back doesn't make it younger, and setting it forward may cost an extra read. If a retry needs a new one, that read goes ahead of first attempts too.
- Rule 8 is judged as a write is handed to the HTTP client, and one that's on its way when the machine sleeps isn't called back.
- A write that was accepted, but that its read-back doesn't show, is retried one interval later from the value that was read. If it got no clear answer, the retry waits five minutes more.
- A write has had no effect if the reading that the next would be based on shows the setpoint unchanged. After a third, that reading is always taken once the fourth is due, and the controller is then refused for this run. Every write that counts toward the ten minutes counts here, an undelivered one neither counts nor clears the count, and any movement clears it.
- A failed read, or a write that wasn't delivered, is tried again at once three times, then three times a minute apart, and then every ten minutes. A controller whose last four reads failed loses its priority until one succeeds.
- In rule 4's exception, an attempt falls due when its back-off ends, and any read that it needs waits with it. Once the earlier controllers have been served, it goes ahead of first attempts again. An earlier one whose request fails keeps its place while that's retried at once, and loses it when it backs off.
- An Age that's blank or isn't a number makes an answer cached too. If there are several, they all have to be 0. The Age of an error, or of a write's answer, is ignored.
- A reading is drift unless it lies between the previous reading and a write that's still unconfirmed. There's no tolerance.
- A reading is rounded once, to the nearest hundredth with halves away from zero, and that's its value for every rule and in the report. A plan's number that has more places is refused, and never rounded to fit.
- A controller that has reached its target is read again at each interval until the run ends, to notice drift.
- A plan is refused if it has an unknown field, no substations, a gateway or an id that appears twice, an id that has a space or a slash or that a server might decode into another path (such as `%2e%2e`), or a schedule that runs out before the run could begin.
- A message that refuses a URL, even for being listed twice, has `...` in place of all that's before its last `@`. An `@` that follows a `/`, `?` or `#` doesn't mark a user, and progress lines show an accepted URL in full.
- Two URLs are the same gateway if they differ only in the host's case or final dot, how an IP address is written, extra slashes or percent-encoding in the path. Any others are separate gateways, each with its own limit and its own Retry-After, even if they lead to the same machine.
- A run that has begun carries on if the clock is set back, even to before its `start`, and its steps keep their full interval.
- The schedule ends by the wall clock. Time that the machine spends asleep counts toward that, but not toward a step's interval or a wait that the run is sitting out. It does come off the wait that a gateway carries into the next run.
- A write that the schedule's end cuts off counts as sent with no clear answer, as at Ctrl-C, even if it was still connecting.
- A run with no `start`, such as an undo, begins as soon as it has waited out the last run, even if the clock is set back meanwhile. The time of its end is fixed before that wait.
- A `HOME` that isn't an absolute path counts as unset too. If that leaves no state folder, the run is refused.
- A run holds the lock while it waits for its schedule to start. If a gateway in its plan, or in the last run's, has a window of over 15 minutes, the wait between runs can be that long.
- If the last run was killed, or its note can't be understood, the next waits the longest time.
- After a signal, the tool prints its report and then ends by that signal.
- Each attempt at a write has its own line, saved when its turn comes. The turn is judged again once the line is saved. If the reading has grown old, the schedule has ended or a retry has fallen due, the write isn't sent, and it gets another line if it's tried later.
- A journal's line has to be spelled just as the tool writes it, so `76.0`, a time with a fraction or an offset, a blank line and CR LF all refuse the run. A file that has only the heading, with no line ending, counts as empty.
- A journal has to be a regular file that can be written, even for an undo with nothing to write. It's checked, and a new one is given its heading, before the run looks for another run or at its schedule.
- A journal that's moved, removed, replaced, cut or added to during a run stops the run at its next line, as a full disk does. Requests that are under way at other gateways are then cut off, as at Ctrl-C.
- An undo judges only a controller's first reading by the journal, and later ones by the usual rule for drift. One that the journal can't explain is drifted even if it's also out of range.
- A step that would round to over 2 K from the reading is rounded the other way. With resolution 1, a controller at 75.4 is sent 74 on its way down, and not 73.
- A target or a step that would round to outside the limits is rounded the other way. With resolution 1 and `max` 70.5, a target of 70.5 becomes 70. If neither way keeps rules 1 and 3, the controller is out of range.
- Limits that include no multiple, such as 70.2 to 70.8 with resolution 1, refuse the plan.
- `step_kelvin` isn't a hard limit on a rounded step, which may be larger by less than the resolution, so long as it's within 2 K. With steps of 1 and resolution 1, a controller at 75.4 is sent 74.
- A target has to be within its limits before it's rounded. A controller that's more than `step_kelvin` outside its limits is out of range, even if rounding would bring its step inside.
- An undo brings an original within the limits first, and then rounds it, with a progress line for each change. The plan's own targets get no line.
- An undo judges a first reading by the rounded target. So a controller that's back at an original of 75.6, with resolution 1, is sent 76 if its last line includes 75.6, and is drifted otherwise.
