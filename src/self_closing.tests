import ./page { assemble }
import ./rewriting { marked }

// Every element whose contents a browser may not read as markup, and some whose contents it does.
type Element =
  | script
  | style
  | title
  | textarea
  | iframe
  | noembed
  | noframes
  | noscript
  | xmp
  | plaintext
  | span
  | object

table Closing | text: Str {
  bare        | "/>"
  spaced      | "\n/>"
  with_value  | ` id="a>b"/>`
}

table Context | before: Str            | after: Str {
  top         | ""                     | ""
  head        | "<head>"               | "</head>"
  drawing     | "<svg>"                | "</svg>"
  in_drawing  | "<svg><foreignObject>" | "</foreignObject></svg>"
  comment     | "<!--"                 | "-->"
}

test "what follows a tag that closes itself is shown, and its references are rewritten" (
  tags: List<(Element, Closing, Context, Bool)>,
) {
  var source = "", expected = ""
  for at, (element, closing, context, is_upper) in tags {
    name = if is_upper { element.name.upper_ascii() } else { element.name }
    source.add("{context.before}<{name}{closing.text}{context.after}Dish {at}<img src=cid:{at}>")
    expected.add("Dish {at}[picture-{at}]")
  }

  // A browser that has scripts turned on reads a <noscript> as it does a <noembed>.
  page = assemble(none, [marked(source)]).lower_ascii().replace("noscript", "noembed")
  var shown = ""
  for token in html.tokenizer(page.replace("dish", "Dish")) {
    match token {
      :text(text) => shown.add(text.trim())
      :start(tag) if tag.name == "img" => shown.add("[{tag.get("src") else ""}]")
      else => {}
    }
  }

  expect shown == expected
}
