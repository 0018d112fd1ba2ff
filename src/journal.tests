import system { FakeDisk }

with Fs, Disk, FileInfo, FileControl = FakeDisk.new()

const entry = Entry { id: "A", from: 76, to: 74 }

// Returns whether the entry's write may be sent.
fn start_and_add() -> Bool {
  start("journal")
  (keeper, _) = open("journal")
  with Journal = keeper { add(entry) }
}

test "wherever the power is cut, the journal opens, and has any line that was said to be saved" {
  // After this, the next line spans two of the disk's blocks, and a power cut may keep either one.
  long = history.heading + "\n" + "2027-02-27T04:00:01Z B 70 68\n".repeat(140)
  expect 4096 - 28 < long.size < 4096

  (finished, fragment): (Text, Str) = each(("", ""), (long, ""), (long, "2027-02-27T04:00:01Z B 6"))
  if not finished.is_empty() { io.save("journal", finished + fragment) }

  Disk.garbles_torn_writes = each(false, true)
  Disk.power_loss_after = each(0..12)
  is_saved = start_and_add() catch _ { false }
  Disk.restart(each(0..20))

  start("journal")
  (_, found) = open("journal")
  expect io.read("journal").starts_with(finished)
  if is_saved or found.has("A") {
    expect found["A"] == history.Record { original: 76, last: entry }
  }
}
