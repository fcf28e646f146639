// The grants that ticket holders have left behind at one lane. A busy lane never stands empty, so
// these would wait there for the next person without a ticket. Grants are the lane's, and any can
// stand in for another, so spares are only counted.

pub type Spares {
  pub readonly count: Size = 0,
  last_scanned: Size = 0,  // the number of the grant that the lane's last good scan made
}

pub fn Spares.new() -> Spares { Spares {} }

pub fn Spares.add(edit self) { @count += 1 }

pub fn Spares.limit_to(edit self, surplus: Int) { @count = min(@count, max(surplus, 0)) }

// A grant's time has run out. It was a spare, unless enough of those up to the last scan's are left
// to be the spares. Otherwise a caller's later grant would become one in its place.
pub fn Spares.note_lapse(edit self, grant: Int) {
  if @count > max(@last_scanned - grant, 0) { @count -= 1 }
}

// A good scan has ended `lapsed` of them, and makes this grant.
pub fn Spares.note_scan(edit self, lapsed: Size, grant: Size) {
  @count -= lapsed
  @last_scanned = grant
}
