import ./samples { connect, disconnect, wired }

test "a swap frees a side and uses it again" {
  var wiring = wired([connect(0, 2), connect(1, 3)])
  expect wiring.apply([disconnect(0, 2), disconnect(1, 3), connect(0, 3), connect(1, 2)]) is none
  expect wiring == wired([connect(0, 3), connect(1, 2)])
}

test "a swap whose last step doesn't fit changes nothing" {
  var wiring = wired([connect(0, 2), connect(1, 3)])
  misfit = each(connect(0, 3), connect(1, 2), disconnect(0, 2), disconnect(1, 2))
  expect wiring.apply([disconnect(0, 2), misfit]) == misfit
  expect wiring == wired([connect(0, 2), connect(1, 3)])
}

test "joining two sides removes what was on them" {
  var wiring = wired([connect(0, 2), connect(1, 3), connect(3, 4)])
  wiring.join(Connection { from: 0, to: 3 })
  expect wiring == wired([connect(0, 3), connect(3, 4)])
}
