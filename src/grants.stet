// One lane's grants. They're numbered from 1, and settled in that order: each is either spent on a
// passage or lapses unused.
import ./events { Event, lapses_in_order, settle_once }
import ./refusal { Refusal }
import ./ticks { ticks_per_second }

pub const max_pending = 1000

// A grant lapses when the lane has stood empty for this long, in total, since it was issued.
const lifetime_ticks = 10 * ticks_per_second

pub type Grants {
  pub readonly issued: Size = 0,
  pub readonly spent: Size = 0,
  pub readonly lapsed: Size = 0,
  pub readonly held: Size = 0,  // how many are set aside for people who are on their way through
  pub readonly idle_ticks: Size = 0,  // how long the lane has stood empty
  deadlines: List<Size> = [],  // the `idle_ticks` at which each pending grant lapses, oldest first
}
  // No grant is made up or lost.
  claim @issued == @spent + @lapsed + @deadlines.size
  claim @held <= @deadlines.size
  // No grant is still pending once its time is up, and none has more than 10 s left.
  claim every deadline in @deadlines { @idle_ticks < deadline <= @idle_ticks + 500 }
  claim @deadlines.is_sorted()
  // A grant that has been settled never comes back.
  claim every method { @spent >= old @spent and @lapsed >= old @lapsed }

pub fn Grants.new() -> Grants { Grants {} }

pub fn Grants.pending(self) -> Size { @deadlines.size }

// Grants are settled in order, so this is also the number of the last one that was.
pub spec fn Grants.settled(self) -> Int { @spent + @lapsed }

pub fn Grants.available(self) -> Size { @deadlines.size - @held }

pub fn Grants.is_full(self) -> Bool { @pending() >= max_pending }

// Returns the new grant's number.
pub fn Grants.issue(edit self) -> Size {
  claim succeeds == (old @pending() < max_pending)
  claim if succeeds {
    result == old @issued + 1 and @available() == old @available() + 1
  }

  // It has 10 s.
  claim if succeeds { @deadlines == old @deadlines + [@idle_ticks + 500] }

  if @is_full() { fail Refusal.too_many_grants }
  @deadlines.push(@idle_ticks + lifetime_ticks)
  @issued += 1
  @issued
}

// Sets grants aside for people who have reached the panels, and returns how many of them got one.
pub fn Grants.hold(edit self, people: Size) -> Size {
  count = min(people, @available())
  @held += count
  count
}

// Makes held grants available again.
pub fn Grants.release(edit self, count: Size) {
  require count <= @held

  @held -= count
}

// Spends a held grant, and returns its number.
pub fn Grants.spend(edit self) -> Int {
  require @held > 0

  // It's one that was issued, and hadn't been spent or lapsed.
  claim old @spent + old @lapsed < result <= @issued
  claim result == @spent + @lapsed

  _ = @deadlines.remove(0)
  @held -= 1
  @spent += 1
  @spent + @lapsed
}

// Counts a tick in which the lane stood empty, and reports the grants that lapsed.
pub fn Grants.idle(edit self) -> List<Event> {
  proved require @held == 0

  // Just those whose time is up lapse.
  claim @idle_ticks == old @idle_ticks + 1
  claim @deadlines == (old @deadlines).filter(deadline => deadline > @idle_ticks)

  // Only pending grants lapse, and each one that does is reported.
  claim @lapsed == old @lapsed + result.size
  claim every i, event in result {
    event is :unused(grant) and grant == old @spent + old @lapsed + i + 1
  }

  events = @lapse_oldest(@deadlines.count(deadline => deadline <= @idle_ticks + 1))
  @idle_ticks += 1
  events
}

// Lapses the oldest grants, whether or not their time is up, and reports each as unused.
pub fn Grants.lapse_oldest(edit self, count: Size) -> List<Event> {
  require count <= @available()

  claim result.size == count and @lapsed == old @lapsed + count
  claim @deadlines == (old @deadlines)[count..]
  claim every i, event in result {
    event is :unused(grant) and grant == old @spent + old @lapsed + i + 1
  }

  claim settle_once(result, old @settled(), @settled())

  events = List.filled_by(count, i => Event.unused(@spent + @lapsed + i + 1))
  proof lapses_in_order(events, @settled())
  @deadlines.remove_range(0, count)
  @lapsed += count
  events
}
