# Notes

## Open questions
- **Does a failed write count toward the ten minutes?** The spec wants ten minutes between writes, and also wants a retry to take the gateway's next turn. Here a write that can't have reached the controller (a 429, or no connection) doesn't count, and is retried at the next turn. Any other counts, so its retry waits out the interval, and then goes first.
- **What do the gateways speak?** The spec gives no protocol, so README.md defines a small one. It has no sign-in.
- **Should a controller that drifts be pulled back?** Here it's reported and left alone, since somebody on site may have changed it on purpose.

## Rules that must always hold
1. No write moves a controller's setpoint more than 2 K from its last confirmed value.
2. No two writes to one controller are less than ten minutes apart, even if the tool is restarted.
3. Every setpoint sent lies within that substation's minimum and maximum.
4. A write that failed and is retried takes its gateway's next turn, ahead of first attempts.
5. No gateway ever receives more requests than its limit allows in any window.
6. Each write is read back before the next write to that controller.
7. A controller is only reported as on target if its latest reading was the target.
