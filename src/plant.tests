fn street() -> Plant {
  var plant = Plant.new()
  plant.add("0101", :exchange)
  plant.add("elm/1", :pair)
  plant.add("elm/2", :pair)
  plant.add("mill", :house)
  plant
}

test "each name stands for one terminal" {
  var plant = street()
  expect plant.name(plant.find("elm/2")) == "elm/2"
  expect plant.find("elm/3") fails :unknown("elm/3")
  expect plant.add("mill", :pair) fails :named_twice("mill")
}

test "a line only runs from the exchange toward a house" {
  plant = street()
  expect plant.connection(1, 2) == Connection { from: 1, to: 2 }
  expect plant.connection(1, 1) fails :joined_to_itself("elm/1")
  expect plant.connection(3, 1) fails :past_a_house("mill")
  expect plant.connection(1, 0) fails :into_the_exchange("0101")
}

test "the starting wiring can't use a side twice" {
  var plant = street()
  plant.wire([0, 1, 3])
  expect plant.wire([2, 3]) fails :side_in_use("elm/2", "mill")
}

test "a number starts out serving one house at most, and a house with one number at most" {
  var plant = street()
  number = plant.add("0102", :exchange)
  house = plant.add("inn", :house)
  plant.serve(0, 3)
  expect plant.serve(0, house) fails :serves_twice("0101", "mill")
  expect plant.serve(number, 3) fails :served_twice("mill", "0101")
  expect plant.serve(number, house) succeeds
}
