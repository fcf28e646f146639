import shared_state
import ./sharing { Shared }

test "if a full venue's grants all lapse at once, a watcher can still read every report"
    with Shared = sharing.share(100) {
  sharing.change(state => {
    for lane in 1..=100 {
      for _ in 0..1000 { _ = state.grant(lane) }
    }

    for _ in 0..499 { state.tick() }
  })

  start = shared_state.read(Shared, state => state.ledger.journal.next_number())
  _ = run_batch(1000)
  page = shared_state.read(Shared, state => state.ledger.journal.page_from(start))
  expect page.text.lines()[0] == "EVENT {start} time=10000 lane=1 unused grant=1"
}
