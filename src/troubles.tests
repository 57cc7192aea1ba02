// Two lines are wired, 0 > 3 > 8 and 1 > 4 > 9, and 0 serves 8.
import ./days { any_day }
import ./samples { ann, connect, disconnect, merged, ordered, served_district, written }

test "a job is judged by where it leaves each line, and not by the steps on the way" {
  view = merged([], served_district())
  expect first_cut(view, [disconnect(3, 8), connect(3, 5), connect(5, 8)]) is none
  expect first_cut(view, [disconnect(0, 3), connect(0, 3)]) is none
  for steps in [
    [disconnect(3, 8), connect(3, 8), disconnect(3, 8)],
    [disconnect(3, 8), connect(3, 5), connect(5, 10)],
    [disconnect(0, 3), connect(2, 3), connect(0, 5)],
  ] {
    expect first_cut(view, steps) == Cut { number: 0, house: 8 }
  }
}

test "a line that's unordered or crossed may be taken apart" {
  expect first_cut(merged([], served_district()), [disconnect(4, 9)]) is none
  crossed = merged([written(ann, [0, 0, 0], ordered(1, 10))], served_district())
  expect first_cut(crossed, [disconnect(4, 9)]) is none
}

test "the first number is named, whichever the job cuts first" {
  view = merged([written(ann, [0, 0, 0], ordered(1, 9))], served_district())
  expect first_cut(view, [disconnect(4, 9)])?.number == 1
  expect first_cut(view, [disconnect(4, 9), disconnect(3, 8)])?.number == 0
}

test "a ring is on no line, and may be taken apart" {
  view = merged(
    [written(ann, [0, 0, 0], :job([connect(5, 6), connect(6, 7), connect(7, 5)]))],
    served_district(),
  )
  expect first_cut(view, [disconnect(6, 7)]) is none
}

test "a number with no trouble really reaches its house, and one that's cut off or crossed is" (
  seed: Int,
) {
  var day = any_day(seed, :careful, true)
  for number, trouble in day.troubles(0) {
    house = day.crew.view(0).orders.house_of(number) else continue
    var end: Terminal = number
    while day.copper.observe(end).to is some(next) { end = next }
    if trouble is none { expect end == house }
    if trouble is :cut_off(_, stop) { expect end == stop and end < 8 }
    if trouble is :crossed(_, reached) { expect end == reached and end >= 8 and end != house }
  }
}
