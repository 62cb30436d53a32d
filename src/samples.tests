// Builds mail for the tests.

pub fn html(markup: Str) -> Text { "Content-Type: text/html; charset=utf-8\n\n{markup}" }

pub fn plain(text: Str) -> Text { "Content-Type: text/plain\n\n{text}" }

// `kind` is the boundary too, so a multipart can only hold those of other kinds.
pub fn multipart(kind: Str, parts: [Text]) -> Text {
  var source = "Content-Type: multipart/{kind}; boundary={kind}\n\n"
  for part in parts { source.add("--{kind}\n{part}\n") }
  source + "--{kind}--\n"
}
