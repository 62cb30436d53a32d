// An address in a message's HTML, and what it's there for.

pub type Purpose =
  | picture   // It's shown in a place of its own.
  | backdrop  // It's shown behind or around other things.
  | embedded  // It's shown by a frame or a plug-in, which mail programs don't load.
  | link      // It isn't an image reference.

// Whether the note itself draws what the address names, so that it has to be a picture.
pub fn Purpose.is_drawn(self) -> Bool { self is :picture | :backdrop }

pub data Reference { address: Text, purpose: Purpose }

const padding = ascii_set_where(c => c <= ' ')

// Reads `written` as a browser does, which ignores space around an address and line breaks in it.
pub fn Reference.new(written: Str, purpose: Purpose) -> Reference {
  address = written.trim_chars(padding).split_in(ascii_set("\t\r\n")).join("")
  Reference { address, purpose }
}

// Whether the address is sure to name something in the note's folder. To a browser, a backslash
// is a slash, `C|` is a drive, and `%2e` is a dot.
pub fn Reference.stays_in_folder(self) -> Bool {
  path = @address.percent_decode_lenient()
  not path.starts_with("/")
    and not path.any(byte => byte is ':' | '|' | '\\')
    and not path.split('/').any(step => step.starts_with(".."))
}

const scheme_bytes = ascii_set_where(c => c.is_letter() or c.is_digit() or c is '+' | '-' | '.')

// Whether the address may name a local file outside the note's folder, such as another note's
// picture. The content policy stops a browser from loading the web's, but not those.
pub fn Reference.may_name_outside_file(self) -> Bool {
  scheme = @address.bytes[..@address.bytes.skip(0, scheme_bytes)]
  has_other_scheme = @address.get(scheme.size) == ':'
    and scheme.size > 1  // One letter is a drive.
    and scheme[0].is_letter()
    and not scheme.equals_no_case_ascii("file")
  not (has_other_scheme or @address.starts_with("#") or @stays_in_folder())
}

// The file beside the note that a reference has to name.
pub data Target { name: Text, is_placeholder: Bool = false }

// This has no quotes, brackets, commas or spaces, so it needs no escaping in HTML or CSS.
pub fn Target.address(self) -> Text {
  // A browser reads it as that file's name, and never as a scheme, a folder or a fragment.
  claim result.bytes.percent_decoded(false) == some(@name.bytes)
  claim every byte in result.bytes {
    byte is 'a'..='z' | 'A'..='Z' | '0'..='9' | '-' | '.' | '_' | '~' | '%'
  }

  @name.percent_encode()
}

expect Target { name: `a:b ('c'), "d"#&` }.address() == "a%3Ab%20%28%27c%27%29%2C%20%22d%22%23%26"
expect Reference.new(" cid:a b\r\n\t@c\n", :link).address == "cid:a b@c"
