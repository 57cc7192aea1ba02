import ./samples { connect, disconnect, district, found, merged }

test "a job pulls out whatever is in its way" {
  var copper = Copper.new(district())
  copper.perform([connect(0, 4), disconnect(5, 9)])
  expect found(0, 4, none) == :observation(copper.observe(4))
  expect found(none, 3, 8) == :observation(copper.observe(3))
  expect found(none, 1, none) == :observation(copper.observe(1))
}

test "work that a view hasn't heard of shows as a mistake" {
  var copper = Copper.new(district())
  view = merged([])
  expect copper.find_mistake(view) is none
  copper.perform([connect(5, 10)])
  expect copper.find_mistake(view) == 5
}
