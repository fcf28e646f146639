// How long the ticket holders who have entered had to wait, in milliseconds.
import shared_state { PriorityQueue, Table, Visitor }

// The different waits are kept on either side of the 95th percentile, so that CROWD needn't sort
// them, and memory doesn't grow with each person.
pub type Waits {
  pub readonly people: Size = 0,
  pub readonly longest: Int = 0,
  total: Int = 0,
  people_by_wait: Table<Int, Int> = Table(),
  shorter: PriorityQueue<Int> = PriorityQueue(),  // negated, so that the percentile comes first
  longer: PriorityQueue<Int> = PriorityQueue(),
  covered: Int = 0,  // how many people had one of the shorter waits
}

pub fn Waits.new() -> Waits { Waits {} }

pub fn Waits.visit_tables(edit self, edit visitor: Visitor) {
  @people_by_wait.visit(edit visitor)
  @shorter.visit(edit visitor)
  @longer.visit(edit visitor)
}

pub fn Waits.mean(self) -> Int {
  if @people == 0 { 0 } else { @total / @people }
}

// The smallest wait that at least 95% of the people didn't exceed, or 0 if there's nobody.
pub fn Waits.percentile_95(self) -> Int { -(@shorter.first() else 0) }

pub fn Waits.add(edit self, wait: Size) {
  is_shorter = wait <= @percentile_95()
  if not @people_by_wait.has(wait) {
    if is_shorter { @shorter.push(-wait) } else { @longer.push(wait) }
  }

  if is_shorter { @covered += 1 }
  @people_by_wait.get_or_insert(wait, 0) += 1
  @people += 1
  @total += wait
  @longest = max(@longest, wait)
  @move_percentile()
}

fn Waits.move_percentile(edit self) {
  needed = (95 * @people).ceil_div(100)
  while @covered < needed {
    wait = @longer.pop() else panic("someone waited longer")
    @shorter.push(-wait)
    @covered += @people_by_wait.at(wait)
  }

  while @covered - @people_by_wait.at(@percentile_95()) >= needed {
    wait = -(@shorter.pop() else panic("someone is covered"))
    @longer.push(wait)
    @covered -= @people_by_wait.at(wait)
  }
}
