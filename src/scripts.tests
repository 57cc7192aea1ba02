import unicode
import ./samples { ann, bob, connect, disconnect, found, ordered }

const street = """
  technicians ann bob  # Comments and blank lines are skipped.

  exchange 0101
  pairs elm/1 elm/2
  houses mill
  wired 0101 elm/1 mill

  """

test "every kind of line is read" {
  script = parse(
    street + """
      job ann disconnect 0101 elm/1 mill, connect 0101 elm/2 mill
      observe bob elm/2 from 0101 to nothing
      crash during job bob connect elm/1 elm/2
      order ann 0101 to mill
      crash during order bob 0101 to nothing
      sync
      sync bob ann bob
      crash ann
      show bob
      """
  )

  expect script.district.plant.roles == [:exchange, :pair, :pair, :house]
  expect script.district.plant.wiring == samples.wired([connect(0, 1), connect(1, 3)])
  expect script.events == [
    :write(ann, :job([disconnect(0, 1), disconnect(1, 3), connect(0, 2), connect(2, 3)])),
    :write(bob, found(0, 2, none)),
    :write_and_crash(bob, :job([connect(1, 2)])),
    :write(ann, ordered(0, 3)),
    :write_and_crash(bob, ordered(0, none)),
    :sync([ann, bob]),
    :sync([bob, ann]),
    :crash(ann),
    :show(bob),
  ]
}

fn mistake_in(lines: Str) -> Text {
  _ = parse(street + lines) catch e { return "{e.line_number}: {e.message}" }
  "none"
}

test mistake_in {
  "technicians ann"                      => "7: there's already a technician named ann"
  "houses elm/1"                         => "7: there's already a terminal named elm/1"
  "pairs"                                => "7: expected at least one name"
  "pairs nothing"                        => "7: \"nothing\" can't be a name"
  "technicians >"                        => "7: \">\" can't be a name"
  "pairs a>b >> (open)2 re(open) open"   => "none"
  "pairs a, b"                           => "7: \",\" can't be a name"
  "pairs a\t#b#c"                        => "none"
  "sync# at noon"                        => "7: # can't be in a name, and a comment needs a space before it"
  "pairs a?"                             => "7: \"a?\" can't be a name"
  "wired elm/2 mill"                     => "7: elm/2 can't be wired to mill, as one of those sides is in use"
  "sync\npairs elm/3"                    => "8: the district has to be described before anything happens in it"
  "job ann"                              => "7: expected job WHO connect|disconnect ROUTE, ..."
  "job ann connect elm/1 elm/2,"         => "7: expected job WHO connect|disconnect ROUTE, ..."
  "job ann connect elm/2"                => "7: a route needs at least two terminals"
  "job ann connect elm/2 elm/9"          => "7: there's no terminal named elm/9"
  "job ann connect mill elm/2"           => "7: mill is a house, so a line can't go on from it"
  "job di connect elm/1 elm/2"           => "7: there's no technician named di"
  "observe ann elm/2 from elm/2 to mill" => "7: elm/2 can't be joined to itself"
  "observe ann 0101 from elm/2 to mill"  => "7: 0101 is at the exchange, so a line can't lead to it"
  "serves 0101 mill"                     => "none"
  "serves elm/1 mill"                    => "7: elm/1 isn't a number at the exchange"
  "serves 0101 elm/1"                    => "7: elm/1 isn't a house"
  "serves 0101 nothing"                  => "7: there's no terminal named nothing"
  "serves 0101"                          => "7: expected serves NUMBER HOUSE"
  "serves 0101 mill\nserves 0101 mill"   => "8: 0101 already serves mill"
  "sync\nserves 0101 mill"               => "8: the district has to be described before anything happens in it"
  "order ann elm/1 to mill"              => "7: elm/1 isn't a number at the exchange"
  "order ann mill to nothing"            => "7: mill isn't a number at the exchange"
  "order ann 0101 to elm/1"              => "7: elm/1 isn't a house"
  "crash during order ann 0101 to 0101"  => "7: 0101 isn't a house"
  "order ann 0101 to inn"                => "7: there's no terminal named inn"
  "order ann 0101 mill"                  => "7: expected order WHO NUMBER to HOUSE|nothing"
  "sync ann ann"                         => "7: it takes two technicians to sync"
  "show"                                 => "7: expected show WHO"
}

test "a name with a # in it doesn't cut a swap in half" {
  script = """
    houses flat#2
    wired elm/2 flat#2
    job ann disconnect elm/2 flat#2, connect elm/2 flat#2
    """

  expect mistake_in(script) == "7: # can't be in a name, and a comment needs a space before it"
}

// The script may be refused. If it isn't, the house has that name and the swap has all its steps.
fn check_swap_is_whole(house: Str) {
  swap = "job ann disconnect elm/2 {house}, connect elm/1 {house}"
  script = parse(street + "houses {house}\n{swap}") catch _ { return }
  expect script.district.plant.name(4) == house.trim()
  expect script.events == [:write(ann, :job([disconnect(2, 4), connect(1, 4)]))]
}

test "whatever is in a name, a script is read whole or refused" (any_char: Char) {
  for char in List.filled_by(128, code => Char(u8(code))) + [any_char] {
    check_swap_is_whole("flat{char}2")
    check_swap_is_whole("flat{char}")
  }
}

const terminal_lists = ["exchange", "pairs", "houses"]

fn chars_where(is_wanted: fn(Char) -> Bool) -> List<Char> {
  var chars = List<Char>()
  for code in 128..=0x10ffff {
    if Char.of(u32(code)) is some(char) and is_wanted(char) { chars.push(char) }
  }

  chars
}

test "no list takes white space or an ignorable character, anywhere in a name" {
  for char in chars_where(char => char.is_space() or unicode.is_default_ignorable(char)) {
    code = "U+{Int(char).hex(4).upper_ascii()} "
    for list in ["technicians", "exchange", "pairs", "houses"] {
      for name in ["{char}", "{char}a", "a{char}b\u{ad}", "a?{char}"] {
        expect mistake_in("{list} {name}").contains(code)
      }
    }
  }
}

fn check_is_listed_once(first: Str, second: Str, at: Size) {
  expect mistake_in("technicians {first} {second}")
    == "7: there's already a technician named {second}"
  expect mistake_in("{terminal_lists[at % 3]} {first}\n{terminal_lists[at / 3 % 3]} {second}")
    == "8: there's already a terminal named {second}"
}

test "no name is listed in two spellings, whichever comes first" {
  set_time_limit(120s)
  for at, char in chars_where(char => unicode.nfd("{char}") != "{char}" and not char.is_space()) {
    check_is_listed_once("a{char}", unicode.nfd("a{char}"), at)
    check_is_listed_once(unicode.nfd("a{char}"), "a{char}", at)
  }

  check_is_listed_once("q\u{307}\u{323}", "q\u{323}\u{307}", 0)
}

test "otherwise a name is matched exactly as it's listed" {
  expect mistake_in("pairs e\u{301}\nwired elm/2 \u{e9}") == "8: there's no terminal named \u{e9}"
  expect mistake_in("pairs \u{e9}\nwired elm/2 e\u{301}") == "8: there's no terminal named e\u{301}"
  expect mistake_in("technicians e\u{301}\nshow \u{e9}") == "8: there's no technician named \u{e9}"
  expect mistake_in("technicians e\u{301}\npairs \u{e9} a \u{430} fi \u{fb01}") == "none"
}

table Ending | characters: Str {
  lf         | "\n"
  cr_lf      | "\r\n"
  cr         | "\r"
}

test "each line counts, however the lines end" (endings: List<Ending>) {
  var lines = ""
  for at, ending in endings {
    lines.add(if at % 2 == 0 { "show ann  # A comment ends with its line." } else { "sync" })
    lines.add(ending.characters)
  }

  expect parse(street + lines).events.size == endings.size
  expect mistake_in(lines + "show") == "{7 + endings.size}: expected show WHO"
}
