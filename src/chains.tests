import ./samples { ann, ordered, written }

fn nth(index: Size) -> Frozen<Record> { Frozen.of(written(ann, [index, 7], ordered(0, none))) }

test "a chain keeps its records across pages, and a copy of it doesn't grow with it" {
  var chain = Chain.new(), copies = List<Chain>()
  for index in 0..3 * page_size {
    copies.push(chain)
    chain.push(nth(index))
  }

  for size, earlier in copies {
    expect earlier.size() == size
    for index in 0..size {
      expect earlier.record(index) == nth(index) and earlier.depth(index) == index + 7
    }
  }
}
