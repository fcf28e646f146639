// Waits come in runs, so that there are ties, and enough people for 5% to be several.
test "the mean, the 95th percentile and the longest agree with a plain list" (
  runs: List<(u8, Run)>,
) {
  var waits = Waits(), all = List<Int>()
  for (wait, run) in runs {
    for _ in 0..run {
      waits.add(wait)
      all.insert(all.count(other => other < wait), wait)
      percentile = all.first_where(limit => {
        100 * all.partition_point(other => other <= limit) >= 95 * all.size
      })

      expect waits.percentile_95() == percentile
      expect waits.mean() == all.sum() / all.size and waits.longest == all.max()
    }
  }
}

type Run = Int where 1 <= it <= 20

test "one long wait in twenty is past the percentile, and one in nineteen isn't" {
  var waits = Waits()
  waits.add(9000)
  for _ in 0..18 { waits.add(20) }
  expect waits.percentile_95() == 9000 and waits.mean() == 492
  waits.add(40)
  expect waits.percentile_95() == 40 and waits.longest == 9000
}
