test "a watcher who falls behind is told how many events it missed" {
  var journal = Journal(capacity: 2)
  for lane in 1..=5 {
    journal.add(Entry { time_ms: 40, lane, event: :opened, inside: 0 })
  }

  expect journal.page_from(1) == Page { text: "MISSED 3\n", next_number: 4 }
  expect journal.page_from(4).text
    == "EVENT 4 time=40 lane=4 opened\nEVENT 5 time=40 lane=5 opened\n"
  expect journal.page_from(6) == Page { text: "", next_number: 6 }
}
