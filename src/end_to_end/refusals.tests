// Plans that are refused.
import unix
import server/scenarios { CommandResult, Peers, run_command }
import /src/harness/gateways { Network, install }
import /src/harness/journals { journaled, undo_it, write_journal }
import /src/harness/machine { expect_refusal }
import /src/harness/plans { Listing, gateway, one_hour, schedule, two_gateways, write_plan }
import /src/main { with_tool }

with scenarios, Peers = Network {}, unix.Process = unix.FakeProcess.new()

// A plan that's accepted with this goes no further than its schedule.
const expired = schedule(1, start: "2020-01-01T00:00:00Z")

type Part = schedule | north | north_substation | south | south_substation

// Writes a valid plan, but with one field given this value, or left out if that's none.
fn write_plan_changing(part: Part, field: Str, value: Str?) {
  install("N1", 70, max: 85)
  install("S1", 70, target: 70, min: 50, max: 80)
  var scheduled = schedule(60, step_kelvin: 2, step_minutes: 10)
  var north = gateway("north", ["N1"]).at("http://north")
  var south = gateway("south", ["S1"]).at("http://south")
  edit fields = match part {
    :schedule => scheduled
    :north => north.fields
    :north_substation => north.substations[0]
    :south => south.fields
    :south_substation => south.substations[0]
  }

  if value is some(spelled) { fields[field] = spelled } else { _ = fields.swap_remove(field) }
  write_plan(scheduled, [north, south])
}

table Mistake       | part: Part        | field: Str         | value: Str?          | message: Str {
  large_step        | :schedule         | "step_kelvin"      | "2.01"               | "must be above 0 and at most 2"
  no_step           | :schedule         | "step_kelvin"      | "0"                  | "must be above 0 and at most 2"
  short_interval    | :schedule         | "step_minutes"     | "9"                  | "must be at least 10"
  misspelled        | :schedule         | "step_minute"      | "10"                 | "step_minute"
  no_duration       | :schedule         | "duration_minutes" | none                 | "duration_minutes"
  no_requests       | :north            | "max_requests"     | "0"                  | "max_requests"
  no_window         | :north            | "window_seconds"   | "0"                  | "must be above 0"
  high_target       | :north_substation | "target"           | "85.01"              | "target must be between min and max"
  low_target        | :north_substation | "target"           | "54"                 | "target must be between min and max"
  path_as_id        | :north_substation | "id"               | `".."`               | "must be a name"
  unsendable_id     | :north_substation | "id"               | `";."`               | "must be a name"
  encoded_dots      | :north_substation | "id"               | `"%2e%2e"`           | "must be a name"
  same_id           | :south_substation | "id"               | `"N1"`               | "the substation N1 is listed twice"
  same_gateway      | :south            | "url"              | `"http://north"`     | "is listed twice"
  respelled_gateway | :south            | "url"              | `"http://NORTH:80/"` | "is listed twice"
  extra_slashes     | :south            | "url"              | `"http://north//"`   | "is listed twice"
  not_http          | :south            | "url"              | `"ftp://south"`      | "isn't an http or https URL"
}

test "a plan with a mistake is refused" {
  mistake = each(Mistake.all)
  with_tool(() => {
    write_plan_changing(mistake.part, mistake.field, mistake.value)
    run = run_command("plan.json")
    expect run.exit_code == 2 and run.stdout == ""
    expect run.stderr.contains(mistake.message)
  })
}

test "a plan that's missing is refused" {
  with_tool(() => {
    install("N-001", 76, target: 68)
    write_plan(one_hour, [gateway("north", ["N-001"])])
    expect_refusal("nowhere.json", "nowhere.json")
  })
}

test "a target that's outside its limits is refused, though it would round to within them" {
  with_tool(() => {
    install("N-001", 76, target: 70.4, max: 70, resolution: 1)
    write_plan(one_hour, [gateway("north", ["N-001"])])
    expect_refusal("plan.json", "target must be between min and max")
  })
}

test "an id that's listed twice is refused ahead of a step that doesn't suit its resolution" {
  with_tool(() => {
    install("N-001", 76, target: 68, resolution: 1)
    north = gateway("north", ["N-001"])
    install("N-001", 76, target: 68)
    write_plan(schedule(1, step_kelvin: 1.5), [north, gateway("south", ["N-001"])])
    expect_refusal("plan.json", "the substation N-001 is listed twice")
  })
}

test "of a repeated id and a bad URL, the one that comes first in the plan is named" {
  with_tool(() => {
    install("N1", 70)
    (repeats_id, bad_url) = (gateway("north", ["N1", "N1"]), gateway("south", []).at("ftp://south"))
    write_plan(one_hour, [repeats_id, bad_url])
    expect_refusal("plan.json", "the substation N1 is listed twice")
    write_plan(one_hour, [bad_url, repeats_id])
    expect_refusal("plan.json", "isn't an http or https URL")
    write_plan(one_hour, [repeats_id.at("ftp://north")])
    expect_refusal("plan.json", "isn't an http or https URL")
  })
}

test "a plan's numbers are never rounded" {
  (part, field, value): (Part, Str, Str) = each(
    (:north_substation, "target", "68.30000305"),
    (:schedule, "step_kelvin", "2.004"),
    (:north_substation, "min", "54.996"),
    (:north_substation, "max", "89.995"),
  )
  with_tool(() => {
    write_plan_changing(part, field, value)
    run = run_command("plan.json")
    expect run.exit_code == 2 and run.stdout == ""
    expect run.stderr.contains(field) and run.stderr.contains("at most 2 digits after the point")
  })
}

test "an undo is refused with --journal, or with a plan that isn't valid" {
  with_tool(() => {
    write_journal(["N1 76 74"])
    install("N1", 74)
    write_plan(one_hour, two_gateways(north: ["N1"]))
    expect_refusal("--journal spring.journal {undo_it}", "can't be given together")

    // These are in a substation that the undo doesn't cover.
    write_plan_changing(:south_substation, "target", "81")
    expect_refusal(undo_it, "target must be between min and max")
    write_plan_changing(:south, "url", `"http://north"`)
    expect_refusal(undo_it, "is listed twice")
  })
}

// Lists a substation for each of these resolutions, with ids from N-001 up.
fn with_resolutions(values: [Str?]) -> Listing {
  ids = List.filled_by(values.size, at => "N-00{at + 1}")
  for id in ids { install(id, 76, target: 70.5) }

  var north = gateway("north", ids.map(id => Str(id)))
  for at, value in values {
    if value is some(spelled) { north.substations[at]["resolution"] = spelled }
  }

  north
}

test "a resolution that isn't one of the four numbers refuses the plan" {
  value =
    each("0.25", "0", "-1", "2", "0.05", "0.001", "0.504", "1e99", `"1"`, "null", "true", "[1]")
  with_tool(() => {
    write_plan(one_hour, [with_resolutions([value])])
    expect_refusal("plan.json", "resolution")
  })
}

test "each of the four resolutions is accepted, however it's spelled" {
  with_tool(() => {
    north = with_resolutions(["1", "0.5", "0.1", "0.01", "1.0", "0.500", "1e-1", none])
    write_plan(one_hour, [north])
    write_journal(["S-007 75.6 73.6"])
    expect_refusal(undo_it, "nothing to undo")
  })
}

test "a step that isn't a multiple of every resolution refuses the plan" {
  arguments = each("plan.json", journaled, undo_it)
  with_tool(() => {
    write_plan(schedule(1, step_kelvin: 1.5), [with_resolutions(["0.5", "1", "1"])])
    if arguments == undo_it { write_journal(["N-001 76 74"]) }
    expect_refusal(arguments, "step_kelvin must be a multiple of 1, the resolution of N-002\n")
  })
}

test "limits that include no multiple of the resolution refuse the plan" {
  with_tool(() => {
    install("N1", 70, target: 70.5, min: 70.01, max: 70.99, resolution: 1)
    write_plan(one_hour, [gateway("north", ["N1"])])
    expect_refusal("plan.json", "no multiple of resolution is between min and max")
  })
}

// Returns what's said of a plan with these URLs. If they're accepted, that's about its schedule.
fn refusal_of(urls: [Text]) -> Text {
  for at in 0..urls.size { install("N{at}", 70) }
  write_plan(expired, List.filled_by(urls.size, at => gateway("north", ["N{at}"]).at(urls[at])))
  run = run_command("plan.json")
  expect run.exit_code == 2 and run.stdout == ""
  run.stderr
}

// Each list has the spellings of one address.
const addresses: List<List<Text>> = [
  ["north", "NORTH", "north.", "north:80", "north/", "north//", "north?"],
  ["north:81", "North.:81/"],
  ["north/a", "north/a/", "north//a//", "north/%61"],
  ["north/A"],
  ["north?region=a", "north/?region=a"],
  ["north?region=b"],
  ["10.0.0.1", "[::ffff:10.0.0.1]", "[::FFFF:a00:1]"],
  ["[fd00::1]", "[FD00:0:0::0001]"],
  ["[fd00::2]"],
]

test "two gateways are refused just if they have the same address, however it's spelled" {
  spellings = addresses.flat_map(each => each)
  with_tool(() => {
    for at, first in spellings {
      for second in spellings[..at] {
        is_same = addresses.any(each => each.has(first) and each.has(second))
        message = if is_same { "is listed twice" } else { "the schedule runs out" }
        expect refusal_of(["http://{first}", "http://{second}"]).contains(message)
      }
    }
  })
}

test "a URL with a user or a password is refused without repeating them" {
  (url, message) = each(
    ("http://ops:hunter2@127.0.0.1:9", "a gateway's URL can't have a user or password"),
    ("https://ops@127.0.0.1:9/south", "a gateway's URL can't have a user or password"),
    ("HTTP://:hunter2@[::1]", "a gateway's URL can't have a user or password"),
    ("ftp://ops:hunter2@127.0.0.1:9", "isn't an http or https URL"),
    ("http://127.0.0.1:9/north@2", "the schedule runs out"),
    ("http://127.0.0.1:9?north@2", "the schedule runs out"),
  )
  with_tool(() => {
    for said in [refusal_of([url]), refusal_of(["http://127.0.0.1:9/north", url])] {
      expect said.contains(message) and not said.contains("ops") and not said.contains("hunter2")
    }
  })
}

test "a gateway that's listed twice is named without what's before an @ in its path" {
  with_tool(() => {
    said = refusal_of(["http://127.0.0.1:9/ops@north", "http://127.0.0.1:9//ops@north/"])
    expect said == "rollout: the gateway \"...@north/\" is listed twice\n"
  })
}

table Mark  | text: Str {
  nothing   | ""
  colon     | ":"
  port      | ":80/"
  at        | "@"
  slash     | "/"
  dots      | "/../"
  backslash | `\`
  query     | "?"
  fragment  | "#"
  space     | " "
  accent    | "é"
}

// A password may have any of these in it. The URL is listed twice, so a valid one is refused too.
test "no refusal of a URL repeats anything before its last @" (marks: [Mark; 3]) {
  scheme = each("http://", "ftp://", "")
  url = "{scheme}ops{marks[0].text}hunter{marks[1].text}hunter@north{marks[2].text}"
  with_tool(() => {
    said = refusal_of([url, url])
    expect not ["ops", "hunter", "runs out"].any(word => said.contains(word))
  })
}

test "an empty plan is refused" {
  with_tool(() => {
    write_plan(one_hour, [])
    expect run_command("plan.json")
      == CommandResult { exit_code: 2, stderr: "rollout: the plan has no substations\n" }
  })
}
