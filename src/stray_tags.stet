// Escapes what looks like a start tag but wasn't read as one, as in a comment or a value.
//
// Where a browser finds tags depends on the tree that it has built so far, and on its settings. So
// it may find one that we didn't, but only where there's a < before a letter.

pub fn has_any(written: Str) -> Bool { find_first(written) is not none }

pub fn escape_in_html(written: Str) -> Text { escape(written, letter => "&lt;{letter}") }

// Leaves the tag's own < as it is.
pub fn escape_in_tag(tag: Str) -> Text {
  require has_any(tag)

  at = find_first(tag) else panic("a start tag has a < before a letter")
  "{tag[..at + 1]}{escape_in_html(tag[at + 1..])}"
}

// In CSS, a letter means the same when it's escaped, but a < doesn't.
pub fn escape_in_css(sheet: Str) -> Text { escape(sheet, letter => "<\\{Int(letter).hex(2)} ") }

// `replacement` is given each letter that follows a <, and returns what to write for the two.
fn escape(written: Str, replacement: fn(Char) -> Text) -> Text {
  var escaped = "", rest = written
  while find_first(rest) is some(at) {
    escaped.add(rest[..at])
    escaped.add(replacement(Char(rest[at + 1])))
    rest = rest[at + 2..]
  }

  escaped + rest
}

fn find_first(written: Str) -> Int? {
  for at in 1..written.size {
    if written[at - 1] == '<' and written[at].is_letter() { return at - 1 }
  }

  none
}

expect escape_in_html("<<a> </a> <!-- 1<2 <é <B") == "<&lt;a> </a> <!-- 1<2 <é &lt;B"
expect escape_in_tag("</><p<q title='<b>'>") == "</><p&lt;q title='&lt;b>'>"
expect escape_in_css(`<!-- content: "\<b>"`) == `<!-- content: "\<\62 >"`
