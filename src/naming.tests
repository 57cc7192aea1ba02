test "a name is listed once, and is only found in the spelling that was listed" {
  (first, second) = each(("caf\u{e9}", "cafe\u{301}"), ("cafe\u{301}", "caf\u{e9}"))
  var names = Names.new()
  expect names.add("cafe") == 0
  expect names.add(first) == 1
  expect names.add(each(first, second)) is none
  expect names.listed.size == 2
  expect names.find(first) == 1 and names.find(second) is none
}
