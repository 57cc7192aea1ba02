// Terminals 0 to 2 are numbers, and 8 to 10 are houses. 0 starts out serving 8.
import ./records { Record }
import ./samples { ann, bob, cy, first_of, history_of, ordered, served_district, written }
import ./merging

fn book_of(records: [Record]) -> OrderBook {
  merging.merge(served_district(), history_of(records)).orders.value
}

fn OrderBook.houses(self) -> List<Terminal?> { [0, 1, 2].map(number => @house_of(number)) }

fn OrderBook.contested(self) -> List<Int> { [0, 1, 2].filter(number => @is_contested(number)) }

test "a wire implies no order, and any order replaces a serves line" {
  expect book_of([]).houses() == [8, none, none]

  book = book_of([written(ann, [0, 0, 0], ordered(0, 9)), written(ann, [1, 0, 0], ordered(1, 8))])
  expect book.houses() == [9, 8, none]
  expect book.standing(0) == [Standing { id: first_of(ann), house: 9 }]
}

test "orders that agree both stand, and aren't contested" {
  book = book_of([written(ann, [0, 0, 0], ordered(1, 9)), written(bob, [0, 0, 0], ordered(1, 9))])
  expect book.standing(1).size == 2 and book.houses() == [8, 9, none]
}

test "orders that disagree are contested until somebody who had them both orders again" {
  var records: List<Record> = [
    written(ann, [0, 0, 0], ordered(1, 9)),
    written(bob, [0, 0, 0], ordered(1, each(none, some(10)))),
  ]
  expect book_of(records).contested() == [1] and book_of(records).houses() == [8, none, none]

  records.push(written(ann, [1, 0, 0], ordered(1, 9)))
  expect book_of(records).contested() == [1]

  records.push(written(cy, [2, 1, 0], ordered(1, 9)))
  expect book_of(records).houses() == [8, 9, none]
}

test "a house that's ordered for two numbers belongs to neither, even if one has other orders" {
  var records: List<Record> = [
    written(ann, [0, 0, 0], ordered(1, 10)),
    written(bob, [0, 0, 0], ordered(1, 9)),
    written(cy, [0, 0, 0], ordered(2, 9)),
  ]
  expect book_of(records).contested() == [1, 2] and book_of(records).houses() == [8, none, none]

  records.push(written(bob, [0, 1, 0], ordered(1, 10)))
  expect book_of(records).houses() == [8, 10, 9]
}
