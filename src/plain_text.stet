// Shows plain text as HTML, and takes off again what would keep its copies from being recognized.
//
// The two functions go together. A change to either can change which messages are copies.

const start_tag = `<div style="white-space: pre-wrap">`
const end_tag = "</div>"

pub fn as_html(text: Str) -> Text {
  var html: Text = start_tag
  html.add_html_escaped(text)
  html + end_tag
}

// Copies may differ in their line endings and their last white space, but `as_html` escapes each CR
// and puts a tag after the text. This drops that tag, and each escaped CR that ends a line.
//
// It's given a sender's own HTML too. So that also loses one last </div>, and any &#13; that ends a
// line, and two messages that differ only in those are copies.
pub fn for_comparing(html: Str) -> Text {
  html.trim_end().trim_suffix(end_tag).replace("&#13;\n", "\n")
}

expect for_comparing(as_html("a\r\nb \n")) == "{start_tag}a\nb \n"
