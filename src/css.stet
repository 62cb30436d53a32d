// Finds and changes the references in a style sheet or a style attribute.
import html/css_syntax { is_ident_byte }
import ./reference { Purpose, Reference, Target }

const spaces = ascii_set(" \t\r\n\u{c}")
const line_breaks = ascii_set("\r\n\u{c}")

// An address that's written at `start..end`, without its quotes.
data Span { start: Int, end: Int, purpose: Purpose }

// Works as `page.rewrite` does. Everything but the addresses stays as it was written.
pub fn rewrite(css: Str, relink: fn(Reference) -> Target?) -> Text {
  var changed = "", copied = 0
  for span in find_addresses(css) {
    found = Reference.new(unescape(css[span.start..span.end]), span.purpose)

    // This names an element of the page itself, such as a gradient.
    if found.address.starts_with("#") { continue }

    target = relink(found) else continue
    changed.add(css[copied..span.start])
    changed.add(target.address())
    copied = span.end
  }

  changed + css[copied..]
}

fn find_addresses(css: Str) -> List<Span> {
  var spans = List<Span>(), at = 0
  var subject = ""              // the property or at-rule that the current statement begins with
  var functions = List<Text>()  // the names before the brackets that are open
  while at < css.size {
    byte = css[at]
    if css.bytes[at..].starts_with("/*") {
      at = css.bytes[at + 2..].find_bytes("*/").map(size => at + size + 4) else css.size
    } else if byte is '"' | '\'' {
      end = end_of_run(css, at + 1, c => c != byte and not line_breaks.has(c))
      if takes_address(functions.last() else subject) {
        spans.push(Span { start: at + 1, end, purpose: purpose_of(subject) })
      }

      at = end + 1
    } else if is_ident_byte(byte) or byte is '@' | '\\' {
      end = end_of_run(css, if byte == '@' { at + 1 } else { at }, c => is_ident_byte(c))
      name = unescape(css[at..end]).lower_ascii()
      at = end
      if subject.is_empty() or byte == '@' { subject = name }
      if css.get(at) != '(' { continue }

      at = css.bytes.skip(at + 1, spaces)
      functions.push(name)
      if name == "url" and css.get(at) is not some('"' | '\'') {
        address_end = end_of_run(css, at, c => c != ')')
        spans.push(Span { start: at, end: address_end, purpose: purpose_of(subject) })
        at = address_end
      }
    } else {
      match byte {
        '(' => functions.push("")
        ')' => _ = functions.pop()
        ';' | '{' | '}' => subject = ""
        else => {}
      }

      at += 1
    }
  }

  spans
}

// Whether a string that's directly in this function or at-rule is an address.
fn takes_address(name: Str) -> Bool {
  name is "url" | "image-set" | "-webkit-image-set" | "@import"
}

fn purpose_of(subject: Str) -> Purpose {
  // At-rules and these properties name style sheets, fonts and scripts.
  if subject.starts_with("@") or subject is "src" | "behavior" { return :link }
  if subject == "content" { :picture } else { :backdrop }
}

// Returns where the run of escapes and accepted bytes that begins at `start` ends.
fn end_of_run(css: Str, start: Int, accepts: fn(u8) -> Bool) -> Int {
  var at = start
  while at < css.size {
    if css[at] == '\\' {
      at += 1 + read_escape(css[at + 1..]).1
    } else if accepts(css[at]) {
      at += 1
    } else {
      break
    }
  }

  at
}

fn unescape(written: Str) -> Text {
  var text = "", rest = written
  while rest.cut('\\') is (before, some(after)) {
    (meaning, size) = read_escape(after)
    text.add(before)
    text.add(meaning)
    rest = after[size..]
  }

  text + rest
}

// Returns what the escape after a backslash stands for, and its size.
fn read_escape(after: Str) -> (Text, Int) {
  digits = after.bytes.first_items(6)
  size = digits.find_where(c => c.to_digit(16) is none) else digits.size
  code = digits[..size].parse_digits(16) else {
    escaped = if after.starts_with("\r\n") { "\r\n" } else { after.first_chars(1) }
    return (escaped.trim_chars(line_breaks), escaped.size)
  }

  meaning = Char.of(u32(code)) else '\u{fffd}'
  if after[size..].starts_with("\r\n") { return ("{meaning}", size + 2) }
  ends_with_space = after.get(size) is some(next) and spaces.has(next)
  ("{meaning}", if ends_with_space { size + 1 } else { size })
}
