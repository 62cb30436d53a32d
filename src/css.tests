fn marked(css: Str) -> Text {
  rewrite(css, found => Target { name: "{found.purpose.name}-{found.address}" })
}

test "an address is found however it's written" {
  expect marked("background:url(a)") == "background:url(backdrop-a)"
  expect marked(`background: red URL( "a)" ), url('b"')`)
    == `background: red URL( "backdrop-a%29" ), url('backdrop-b%22')`
  expect marked(`background:\75rl(\61 \)\é )`) == `background:\75rl(backdrop-a%29%C3%A9)`
  expect marked("background:url('a\\\nb')") == "background:url('backdrop-ab')"
  expect marked("background:url(/*a*/b") == "background:url(backdrop-%2F%2Aa%2A%2Fb"
  expect marked(`mask:image-set("a" type("image/png"), url(b) 2x)`)
    == `mask:image-set("backdrop-a" type("image/png"), url(backdrop-b) 2x)`
}

test "fonts and style sheets aren't images" {
  expect marked("<!-- @import 'a'; @font-face \{ src: url(b) format('c') } p \{ content: url(d) }")
    == "<!-- @import 'link-a'; @font-face \{ src: url(link-b) format('c') } p \{ content: url(picture-d) }"
}

test "comments, other strings and the page's own elements are left alone" {
  css = each(
    "/* url(a) */ /* url(b)",
    `content: "url(a) \" url(b)"`,
    "fill: url(#gradient)",
    "background: curl(a), url (b)",
  )

  expect marked(css) == css
}

test "a string that isn't closed ends with its line" {
  end = each("\n", "\r", "\r\n", "\u{c}")
  expect marked("font: 'a{end}; background: url(b)") == "font: 'a{end}; background: url(backdrop-b)"
}

test "a line break in an escape doesn't end a string" {
  end = each("\n", "\r", "\r\n", "\u{c}")
  expect marked("background:url('a\\{end}b\\63{end}d')") == "background:url('backdrop-abcd')"
}

table Piece | text: Str {
  url       | "url("
  set       | "image-set("
  close     | ")"
  quote     | "'"
  backslash | "\\"
  digits    | "d800"
  accent    | "é"
  slash     | "/"
  star      | "*"
  at_sign   | "@"
  line_feed | "\n"
}

test "any CSS is scanned to its end, and changes only where it's asked to" (pieces: List<Piece>) {
  css = pieces.map(piece => piece.text).join("")
  expect rewrite(css, _ => none) == css
  replaced = rewrite(css, _ => Target { name: "x" })
  expect rewrite(replaced, found => if found.address == "x" {
    none
  } else {
    Target { name: "missed" }
  }) == replaced
}

test "an address that may name a file outside the folder is disabled" {
  address = each("../a", "b/%2E./../a", `\2e\2e/a`, "/a", "FILE:///a", "c:/a", `\0 ab:/../../a`)
  (before, after) = each(("url(", ")"), (`U\52L( "`, `")`), ("/* 'x-url('", ""))
  expect confine(before + address + after) == "{before}#{address}{after}"
}

test "an image-set is disabled if it may get such an address" {
  rest = each(
    `"a" 1x, "../b" 2x)`,
    "var(--a))",
    `"a" 1x /* ) */, "../b")`,
    `"a" type(/*) ) */"image/png"), var(--b))`,
    `url("a)") 1x, "../b")`,
  )

  expect confine("-webkit-image-set({rest}") == "-webkit-image-set(#{rest}"
}

test "other CSS isn't disabled" {
  css = each(
    "background: url(a..b%20c.png), url( '#a:b' ), url()",
    "@import url(https://example.com/../a); src: url(data:font/woff;base64,AA//)",
    `mask: image-set("a" type("image/png") 1.5x, url( b ) 2x); content: "../a"`,
  )

  expect confine(css) == css
}

test "whatever comes before it, an outside address is disabled" (pieces: List<Piece>) {
  before = pieces.map(piece => piece.text).join("") + " "
  expect confine("{before}url(../a)").ends_with("url(#../a)")
  expect confine("{before}image-set('../a')").ends_with("image-set(#'../a')")
}
