// Terminals 0 to 2 are numbers, and 8 to 10 are houses. 0 starts out serving 8.
import ./days { Habits, watch_day }
import ./records { Record }
import ./samples { ann, bob, cy, first_of, merged, ordered, served_district, written }
import ./views { View }

fn houses(view: View) -> List<Terminal?> { [0, 1, 2].map(number => view.orders.house_of(number)) }

fn contested(view: View) -> List<Int> {
  [0, 1, 2].filter(number => view.orders.is_contested(number))
}

test "a wire implies no order, and any order replaces a serves line" {
  expect houses(merged([], served_district())) == [8, none, none]

  view = merged(
    [written(ann, [0, 0, 0], ordered(0, 9)), written(ann, [1, 0, 0], ordered(1, 8))],
    served_district(),
  )
  expect houses(view) == [9, 8, none]
  expect view.orders.standing(0) == [Standing { id: first_of(ann), house: 9 }]
}

test "orders that agree both stand, and aren't contested" {
  view = merged(
    [written(ann, [0, 0, 0], ordered(1, 9)), written(bob, [0, 0, 0], ordered(1, 9))],
    served_district(),
  )
  expect view.orders.standing(1).size == 2 and houses(view) == [8, 9, none]
}

test "orders that disagree are contested until somebody who had them both orders again" {
  var records: List<Record> = [
    written(ann, [0, 0, 0], ordered(1, 9)),
    written(bob, [0, 0, 0], ordered(1, each(none, some(10)))),
  ]
  view = merged(records, served_district())
  expect contested(view) == [1] and houses(view) == [8, none, none]

  records.push(written(ann, [1, 0, 0], ordered(1, 9)))
  expect contested(merged(records, served_district())) == [1]

  records.push(written(cy, [2, 1, 0], ordered(1, 9)))
  expect houses(merged(records, served_district())) == [8, 9, none]
}

test "a house that's ordered for two numbers belongs to neither, even if one has other orders" {
  var records: List<Record> = [
    written(ann, [0, 0, 0], ordered(1, 10)),
    written(bob, [0, 0, 0], ordered(1, 9)),
    written(cy, [0, 0, 0], ordered(2, 9)),
  ]
  view = merged(records, served_district())
  expect contested(view) == [1, 2] and houses(view) == [8, none, none]

  records.push(written(bob, [0, 1, 0], ordered(1, 10)))
  expect houses(merged(records, served_district())) == [8, 10, 9]
}

test "all day, no house belongs to two numbers, and a serves line is never contested" (seed: Int) {
  _ = watch_day(seed, each(Habits.all), true, (edit so_far) => {
    for author in 0..3 {
      book = so_far.crew.view(author).orders
      houses = [0, 1, 2].filter_map(number => book.house_of(number))
      expect Set.of(houses).size == houses.size
      if book.standing(0).any(order => order.id is none) { expect book.house_of(0) == 8 }
    }
  })
}
