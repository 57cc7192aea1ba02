// The rules for the names of terminals and technicians. They make sure that no name can be mistaken
// for another, or for something that a script or a report puts beside it.
import unicode

// The word for the far end of a bare side, or for no house, in scripts and in reports.
pub const nothing = "nothing"

// What a report puts between the stops of a route, after one that ends short of a house, and on the
// end of a disputed terminal's name.
pub const leads_to = ">"
pub const open_end = "(open)"
pub const dispute_mark = "?"

// In a script, a comma is always a word by itself, and no word can have a `#` in it.
const reserved_words: List<Text> = [nothing, leads_to, open_end, ","]

pub type BadName = invisible_char(name: Text, char: Char) | misleading(name: Text)

pub BadName is Shown {
  fn text(self) -> Text {
    match self {
      :invisible_char(name, char) =>
        "\"{name}\" can't be a name, as it has U+{Int(char).hex(4).upper_ascii()} in it"
      :misleading(name) => "\"{name}\" can't be a name"
    }
  }
}

// Fails unless a word from a script may be a name.
pub fn check_name(name: Str) {
  for char in name.chars {
    if char.is_space() or unicode.is_default_ignorable(char) {
      fail BadName.invisible_char(name, char)
    }
  }

  if reserved_words.has(name)
      or name.contains(dispute_mark)
      or name.chars.any(char => char.is_unsafe_to_print()) {
    fail BadName.misleading(name)
  }
}

// A list of names that are all different.
pub type Names {
  pub readonly listed: List<Text> = [],
  // The keys are in Unicode's form NFC, so that every spelling of a name has the same one.
  positions: Map<Text, Size> = Map(),
}
  claim every at, name in @listed { @positions.get(unicode.nfc(name)) == at }
  // No name is listed twice, even in different spellings.
  claim every a, name in @listed {
    every b, other in @listed { a == b or unicode.nfc(name) != unicode.nfc(other) }
  }

pub fn Names.new() -> Names { Names {} }

// Returns the name's position, or none if it's already listed in any spelling.
pub fn Names.add(edit self, name: Str) -> Size? {
  key = unicode.nfc(name)
  if @positions.has(key) { return none }
  at = @listed.size
  @listed.push(name)
  @positions[key] = at
  at
}

// The name has to be spelled as it was listed.
pub fn Names.find(self, name: Str) -> Size? {
  // Most names are in NFC already, and needn't be converted.
  at = @positions.get(name) else try @positions.get(unicode.nfc(name))
  if @listed[at] == name { at } else { none }
}
