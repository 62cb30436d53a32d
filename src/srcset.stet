// Finds and changes the references in a srcset attribute, which lists versions of one picture.
import ./reference { Reference, Target }

const spaces = ascii_set(" \t\r\n\u{c}")
const separators = ascii_set(" \t\r\n\u{c},")

// `descriptor` says when this version suits, as "2x" does. It may be empty.
data Version { address: Str, descriptor: Str }

// Works as `rewriting.rewrite` does. A browser might choose a placeholder over a version that's
// there, so placeholders are left out unless there's nothing else to show. `has_fallback` says
// whether the picture has an address outside the list.
pub fn rewrite(list: Str, has_fallback: Bool, relink: fn(Reference) -> Target?) -> Text {
  var present = List<Text>(), absent = List<Text>()
  for version in parse(list) {
    target = relink(Reference.new(version.address, :picture))
    address = if target is some(file) { file.address() } else { version.address }
    edit entries = if target?.is_placeholder == true { absent } else { present }
    entries.push("{address} {version.descriptor}".trim_end())
  }

  if has_fallback or not present.is_empty() { present.join(", ") } else { absent.join(", ") }
}

// An address runs to the next space, so it may have commas in it, but not at its end.
fn parse(list: Str) -> List<Version> {
  var versions = List<Version>(), rest = list.trim_start_chars(separators)
  while not rest.is_empty() {
    word = rest.cut_in(spaces).0
    address = word.trim_end_chars(",")
    (descriptor, after) = rest[address.size..].cut(',')
    versions.push(Version { address, descriptor: descriptor.trim() })
    rest = (after else "").trim_start_chars(separators)
  }

  versions
}
