// The elements whose contents a browser may not read as markup, and how they differ.

pub type Contents =
  | escapable_text  // Character references work in it.
  | literal_text    // It's shown just as it's written.
  | endless_text    // It's literal, and no tag can end it.
  | hidden_text     // It's never shown in a note.
  | style_sheet
  | markup_or_text  // We read it as markup, but a browser that has scripts turned on doesn't.

// Each is named as its tag is. A note's heading goes after those that begin the page and belong in
// its head, and before any other, even a <noscript> or a <noframes> that a browser allows there.
table Element | contents: Contents | belongs_in_head: Bool {
  title       | :escapable_text    | true
  style       | :style_sheet       | true
  script      | :hidden_text       | true
  textarea    | :escapable_text    | false
  xmp         | :literal_text      | false
  plaintext   | :endless_text      | false
  iframe      | :hidden_text       | false
  noembed     | :hidden_text       | false
  noframes    | :hidden_text       | false
  noscript    | :markup_or_text    | false
}

// Returns none for an element that always holds markup.
pub fn contents_of(tag_name: Str) -> Contents? { Element.from_name(tag_name)?.contents }

pub fn belongs_in_head(tag_name: Str) -> Bool {
  Element.from_name(tag_name) is some(element) and element.belongs_in_head
}
