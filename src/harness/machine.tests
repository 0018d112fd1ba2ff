// The simulated machine's clocks, and the runs on it. Each test begins on 2027-03-01 at 09:00 UTC.
import unix
import server/scenarios {
  HostProcess, Peers, checkpoint, move_clock, read_file, start_command, write_file,
}
import ./gateways { Network, methods_sent }

with scenarios, Peers = Network {}, unix.Process = unix.FakeProcess.new()

pub const state_folder = "/home/.local/state/rollout"

// Where a run says how long the next has to wait.
pub const run_note = "{state_folder}/quiet-until"

// Time passes on every clock but the monotonic one.
pub fn sleep_machine(period: Duration) {
  move_clock(period)
  unix.Process.time_asleep += period
}

pub fn set_clock_back(period: Duration) {
  move_clock(-period)
  Peers.set_back += period
}

// Signals a run, and waits for it to end.
pub fn stop(process: HostProcess, signal: unix.SignalKind = :int, time_allowed: Duration = 1s) {
  process.signal(signal)
  expect process.wait_for_exit(time_allowed) is not none
}

// How long a run takes to get every controller on target.
pub fn time_next_run() -> Duration {
  began = Clock.monotonic()
  expect start_command("plan.json").wait_for_exit(25h) == 0
  Clock.monotonic() - began
}

// Runs a command that has to be refused at once, though the last run asks for a wait.
pub fn expect_refusal(arguments: Str, message: Str) {
  write_file(run_note, `{"longest":900}`)
  files = ["spring.journal", "plan.json"].map(name => read_file(name))
  since = checkpoint()
  process = start_command(arguments)
  expect process.wait_for_exit(1s) == 2 and process.stdout() == "" and methods_sent(since) == ""
  expect process.stderr().contains(message)
  expect ["spring.journal", "plan.json"].map(name => read_file(name)) == files
}
