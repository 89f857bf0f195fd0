// The papers say by name alone which layers go on which pieces, so no two may have the same one.
import unicode

// The shop would take names for the same if they differ only in capitals, in extra spaces, or in
// characters that aren't printed.
pub fn as_read(name: Str) -> Text {
  printed = unicode.split_where(name, unicode.is_default_ignorable).join("")
  unicode.name_key(unicode.words(printed).join(" "))
}

pub spec fn all_differ(names: [Text]) -> Bool {
  every later in 0..names.size {
    every earlier in 0..later { as_read(names[earlier]) != as_read(names[later]) }
  }
}

// Gives each name that's used more than once, as it's written the second time.
pub fn repeated(names: [Text]) -> List<Text> {
  claim result.is_empty() == all_differ(names)

  readings = names.map(name => as_read(name))
  var found = List<Text>()
  for at, name in names {
    invariant found.is_empty() == all_differ(names[..at])

    if readings[..at].count(reading => reading == readings[at]) == 1 { found.push(name) }
  }

  found
}

// Gives the place of the name that was typed. It's none unless exactly one reads the same.
pub fn find_only(names: [Text], typed: Str) -> Size? {
  claim if result is some(at) { at < names.size }
  claim every at in 0..names.size {
    (result == at)
      == every other, name in names { (as_read(name) == as_read(typed)) == (other == at) }
  }

  first = try names.find_where(name => as_read(name) == as_read(typed))
  if names.find_last_where(name => as_read(name) == as_read(typed)) == first { first } else { none }
}
