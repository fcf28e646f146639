// Follows pictures of the beams, in which # is a blocked one, and returns the figures that left.
fn gone_after(pictures: [Text]) -> List<Figure> {
  var figures = List<Figure>(), gone = List<Figure>()
  for picture in pictures {
    var blocked = [false; beams.beam_count]
    for beam, mark in picture.bytes { blocked[beam] = mark == '#' }
    gone.append(follow(edit figures, beams.shadows(blocked), [false; beams.beam_count]))
  }

  expect figures.is_empty()
  gone
}

// The pictures of a shape that moves in from the outside, a beam at a time.
fn moving_in(shape: Str, steps: Int = 40) -> List<Text> {
  strip = "{".".repeat(40)}{shape}{".".repeat(20)}"
  List.filled_by(steps + 1, step => copy strip[40 + shape.size - step..][..20])
}

test "the width of a shadow tells luggage, one person and two people apart" {
  gone = gone_after(moving_in("########.##.####"))
  expect gone.map(figure => figure.people()) == [1, 0, 2]
  expect gone.all(figure => figure.from is :outside and figure.is_on_far_side())
}

test "beams that break in the opposite order are someone leaving" {
  [figure] = gone_after(moving_in("####").reversed()) else panic("one figure")
  expect figure.from is :inside and figure.is_on_far_side()
}

test "someone who retraces their steps hasn't passed, however far they got" {
  way_in = moving_in("####", steps: each(1..=23))
  [figure] = gone_after(way_in + way_in.reversed()) else panic("one figure")
  expect figure.from is :outside and not figure.is_on_far_side()
}

test "a figure that leaves doesn't take the shadow of the one behind it" {
  way_out: List<Text> = [".####", "####", "###", "##", "#", ""]
  gone = gone_after(moving_in("##.####", steps: 6) + way_out)
  expect gone.map(figure => figure.people()) == [0, 1]
}
