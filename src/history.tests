const journal = """
  TIME SUBSTATION FROM TO
  2027-04-12T04:00:01Z N-001 76 74
  2027-04-12T04:00:02Z Süd -0.5 1.25
  2026-01-01T00:00:00Z N-001 74 72.5

  """

test "a line has the time to the second, and numbers as in the report" {
  at = time.parse("2027-04-12T06:10:03.999+02:00") else panic("it's a time")
  expect Entry { id: "N-001", from: 74, to: 72.5 }.line(at) == "2027-04-12T04:10:03Z N-001 74 72.5"
}

test "any line that's written is read back" (id: plan.Id, from: Celsius, to: Celsius, at: Moment) {
  entry = Entry { id, from, to }
  expect parse_line(entry.line(at)) == entry
}

test "the original is from a controller's first line, whatever the times say" {
  expect parse(journal) == Map.of_pairs([
    ("N-001", Record { original: 76, last: Entry { id: "N-001", from: 74, to: 72.5 } }),
    ("Süd", Record { original: -0.5, last: Entry { id: "Süd", from: -0.5, to: 1.25 } }),
  ])
}

test "a journal may be empty, or have only its heading" {
  expect parse(each("", "TIME SUBSTATION FROM TO", "TIME SUBSTATION FROM TO\n")).is_empty()
}

test "a journal that's cut anywhere after its heading keeps just its finished lines" {
  cut = journal.bytes[..each(24..=journal.size)]
  count = cut.count(byte => byte == '\n')
  expect entries(cut) == entries(journal)[..count - 1]
  expect finished_size(cut) == journal.lines()[..count].sum(line => line.size + 1)
}

test "a last line with no line ending is ignored, whatever is in it" (rest: List<u8>) {
  expect parse(concat([journal, rest.filter(byte => byte != '\n')])) == parse(journal)
}

test "a wrong heading is refused, even with no line ending" {
  first = each("TIME", "TIME SUBSTATION FROM TO ", "TIME SUBSTATION FROM TO\r", "\{}", "\n")
  expect parse(first + each("", "\n")) fails BadLine { number: 1 }
}

test "any other line that doesn't fit the form is refused" {
  (from, to) = each(
    (" 1.25", ""),
    ("1.25", "1.25 "),
    ("1.25", "1.25 2"),
    ("1.25", "1.25\r"),
    ("1.25", "1.255"),
    ("1.25", "1.20"),
    ("1.25", "+1"),
    ("1.25", "1e1"),
    ("1.25", "1001"),
    ("-0.5", "-.5"),
    (" Süd", "  Süd"),
    (" Süd", "\tSüd"),
    ("Süd", ""),
    ("Süd", "a/b"),
    ("02Z", "02.000Z"),
    ("02Z", "02+00:00"),
    ("04:00:02", "24:00:02"),
    ("2027-04-12T04:00:02Z Süd -0.5 1.25", ""),
    ("2027-04-12T04:00:02Z Süd -0.5 1.25", "TIME SUBSTATION FROM TO"),
  )
  expect parse(journal.replace(from, to)) fails BadLine { number: 3 }
}
