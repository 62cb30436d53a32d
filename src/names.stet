// Chooses the names of files and folders. The sender suggests them, so nothing in them is trusted.
import unicode

// Most disks allow 255 bytes. These leave room for a number, and for accents stored apart.
const max_stem_bytes = 120
const max_extension_bytes = 16

// Windows takes these for devices, whatever follows their dot.
const devices: List<Text> = ["con", "prn", "aux", "nul"]
  + ["com", "lpt"].flat_map(device => List.filled_by(10, digit => "{device}{digit}"))

// The names that are used in one folder.
pub type Names {
  keys: Set<Text> = Set(),

  // The last number that each name was given, so that a thousand namesakes don't each start at 2.
  last_numbers: Map<Text, Int> = Map(),
}

// Whether a name has no slash or control character, and starts with something other than a dot.
pub spec fn is_safe(name: Str) -> Bool {
  codes = utf8_chars(name)
  codes.size > 0 and codes[0] != '.' and every code in codes {
    code != '/' and code != '\\' and code > 0x1f and not (0x7f <= code <= 0x9f)
  }
}

pub fn Names.new() -> Names { Names {} }

pub fn Names.is_taken(self, name: Str) -> Bool { @keys.has(key(name)) }

// Marks a name of our own as taken.
pub fn Names.set_aside(edit self, name: Str) { @keys.add(key(name)) }

// Returns a safe name that's as close to `wanted` as it can be, and that wasn't returned before.
pub fn Names.reserve(edit self, wanted: Str) -> Text {
  claim is_safe(result)
  claim not (old self).is_taken(result) and @is_taken(result)
  claim every name: Text {
    if (old self).is_taken(name) { @is_taken(name) }
  }

  (stem, extension) = split(wanted)
  @take_first_free(stem, extension)
}

// Works as `reserve` does, but for a folder, whose name has no extension.
pub fn Names.reserve_folder(edit self, wanted: Str) -> Text {
  claim is_safe(result)
  claim not (old self).is_taken(result) and @is_taken(result)
  claim every name: Text {
    if (old self).is_taken(name) { @is_taken(name) }
  }

  @take_first_free(safe(wanted).first_bytes(max_stem_bytes).trim_end_chars(ascii_set(". ")), "")
}

fn Names.take_first_free(edit self, stem: Str, extension: Str) -> Text {
  var name = safe("{stem}{extension}")
  edit number = @last_numbers.get_or_insert(key(name), 1)
  while @keys.has(key(name)) {
    number += 1
    name = safe("{stem}-{number}{extension}")
  }

  @keys.add(key(name))
  name
}

// Many disks take two names for one if they differ only in case, or in how an accent is stored.
fn key(name: Str) -> Text { unicode.name_key(name) }

// Returns a stem of a usable length, and an extension that has its dot or is empty.
fn split(wanted: Str) -> (Text, Text) {
  name = wanted.trim_end_chars(ascii_set(". "))
  var (stem, extension) = match name.cut_last('.') {
    (before, some(after)) if after.size <= max_extension_bytes => (before, ".{after}")
    else => (name, "")
  }

  stem = stem.trim_start_chars(ascii_set(". ")).first_bytes(max_stem_bytes).trim_end()
  if stem.is_empty() { return ("unnamed", extension) }
  if devices.has(stem.cut('.').0.lower_ascii()) { return ("_{stem}", extension) }
  (stem, extension)
}

// Replaces each character that's unsafe where it stands.
fn safe(name: Str) -> Text {
  claim is_safe(result)

  var chars = name.char_list().map(c => if is_forbidden(c) { '_' } else { c })
  if chars.first() is none | some('.') { chars.insert(0, '_') }
  Text.from_chars(chars)
}

// Besides slashes and control characters, these are the marks that can make a name read backward
// and the punctuation that Windows refuses, since notes get copied between machines.
fn is_forbidden(c: Char) -> Bool {
  c.is_unsafe_to_print() or c is '/' | '\\' | ':' | '*' | '?' | '"' | '<' | '>' | '|'
}
