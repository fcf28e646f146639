test "a watcher who falls behind is told how many events it missed" {
  var journal = Journal(capacity: 2)
  for lane in 1..=5 {
    journal.add(Entry { time_ms: 40, lane, event: :opened, inside: 0 })
  }

  expect journal.page_from(1) == Page { text: "MISSED 3\n", next_number: 4 }
  expect journal.page_from(4).text
    == "EVENT 4 time=40 lane=4 opened\nEVENT 5 time=40 lane=5 opened\n"
  expect journal.page_from(6) == Page { text: "", next_number: 6 }
}

type Capacity = Int where 1 <= it <= 8

test "the journal agrees with a plain list, wherever a watcher starts" (
  capacity: Capacity,
  times: List<u8>,
) {
  var journal = Journal(capacity), lines = List<Text>()
  for time_ms in times {
    journal.add(Entry { time_ms, lane: none, event: :evacuation, inside: 0 })
    lines.push("EVENT {lines.size + 1} time={time_ms} lane=all evacuation\n")
    expect journal.next_number() == lines.size + 1
  }

  dropped = max(lines.size - capacity, 0)
  for seen in 0..=lines.size {
    expected = if seen < dropped {
      Page { text: "MISSED {dropped - seen}\n", next_number: dropped + 1 }
    } else {
      Page { text: lines[seen..].join(""), next_number: lines.size + 1 }
    }

    expect journal.page_from(seen + 1) == expected
  }
}

test "the last 200,000 events are kept" {
  var journal = Journal()
  for time_ms in 1..=200_001 {
    journal.add(Entry { time_ms, lane: 1, event: :opened, inside: 0 })
  }

  expect journal.page_from(1) == Page { text: "MISSED 1\n", next_number: 2 }

  var next = 2
  while next < journal.next_number() {
    page = journal.page_from(next)
    for line in page.text.lines() {
      expect line == "EVENT {next} time={next} lane=1 opened"
      next += 1
    }

    expect page.next_number == next and not page.text.is_empty()
  }

  expect next == 200_002
}
