// Marks each cid: reference with its purpose, and leaves the others alone.
fn marked(source: Str) -> Text {
  rewrite(source, found => Target {
    name: "{found.purpose.name}-{try found.address.strip_prefix("cid:")}",
  })
}

test "a reference is found however its attribute is written" {
  source = each(
    `<img src="cid:a">`,
    `<IMG SRC='cid:a'>`,
    "<img\nsrc = cid:a>",
    `<img src=" &#99;id&colon;a ">`,
    `<img src="cid:a" src="cid:b">`,
  )

  expect marked(source) == `<img src="picture-a">`
}

test "each kind of attribute has its purpose" {
  expect marked("<td background=cid:a>") == `<td background="backdrop-a">`
  expect marked("<input type=image src=cid:a>") == `<input type="image" src="picture-a">`
  expect marked("<video poster=cid:a src=cid:b>") == `<video poster="picture-a" src="link-b">`
  expect marked("<svg><image xlink:href=cid:a />") == `<svg><image xlink:href="picture-a"/>`
  expect marked("<object data=cid:a>") == `<object data="embedded-a">`
  expect marked("<embed src=cid:a>") == `<embed src="embedded-a">`
  expect marked("<iframe src=cid:a>") == `<iframe src="embedded-a">`
  expect marked("<link rel='Shortcut Icon' href=cid:a>")
    == `<link rel="Shortcut Icon" href="backdrop-a">`
  expect marked("<link href=cid:a>") == `<link href="link-a">`
  expect marked("<svg><a xlink:href=cid:a>") == `<svg><a xlink:href="link-a">`
  expect marked("<link rel=icon href=cid:a>") == `<link rel="icon" href="backdrop-a">`
  expect marked("<a href=cid:a>") == `<a href="link-a">`
}

test "every attribute that shows a picture is taken for one" {
  (opening, tag, attribute) = each(
    ("", "img", "src"),
    ("", "img", "lowsrc"),
    ("", "image", "src"),
    ("", "input", "src"),
    ("", "video", "poster"),
    ("<svg>", "image", "href"),
    ("<svg>", "image", "xlink:href"),
    ("<svg>", "feImage", "href"),
    ("<svg>", "feImage", "xlink:href"),
    ("", "img", "srcset"),
    ("<picture>", "source", "srcset"),
  )

  expect marked("{opening}<{tag} {attribute}=cid:a>")
    == "{opening}<{tag.lower_ascii()} {attribute}=\"picture-a\">"
}

test "what only looks like a reference is left as it was written" {
  source = each(
    "<P  class=x>[cid:a] &lt;img src=cid:a&gt;\r\n</P >",
    `<img alt="cid:a" title='url(cid:a)'>`,
    "<svg><![CDATA[cid:a & 1<2]]>",
    "<script>'cid:a' < 1</script>",
  )

  expect marked(source) == source
}

test "what only looks like a tag is escaped, and its reference is left alone" {
  source = each(
    `<img alt="cid:a" title='TAG'>`,
    "<!--[if mso]>TAG<![endif]-->",
    "<textarea>TAG</textarea>",
    "<title>TAG</title>",
    "</p title='TAG'>",
  )

  expect marked(source.replace("TAG", "<img src=cid:a>"))
    == source.replace("TAG", "&lt;img src=cid:a>")
}

test "where HTML's escapes don't work, text that looks like a tag still shows as it did" {
  expect marked("<xmp><b>&lt;</xmp>") == "<xmp></xmp><pre>&lt;b&gt;&amp;lt;</pre><xmp></xmp>"
  expect marked("<svg><title>&amp;<![CDATA[<b>&]]>") == "<svg><title>&amp;&lt;b&gt;&amp;"
  expect marked("<style>content:'<b>'</style>") == `<style>content:'<\62 >'</style>`
  expect marked("<script><!--<script></script>a--></script>b") == "<script></script>b"
}

test "a changed tag keeps its other attributes" {
  expect marked(`<img alt='"Fish" &amp; chips' src=cid:a hidden>`)
    == `<img alt="&#34;Fish&#34; &#38; chips" src="picture-a" hidden="">`
}

test "references are found in style attributes and style sheets" {
  expect marked(`<p style="background:url(&quot;cid:a&quot;)">url(cid:b)`)
    == `<p style="background:url(&#34;backdrop-a&#34;)">url(cid:b)`
  expect marked("<style><!-- a>b \{ background: url(cid:a&amp;) } --></style>url(cid:b)")
    == "<style><!-- a>b \{ background: url(backdrop-a%26amp%3B) } --></style>url(cid:b)"
  expect marked("<svg><style><!---->a>b \{ mask: url(&#99;id:<![CDATA[a]]>) }</style>")
    == "<svg><style><!---->a&gt;b \{ mask: url(backdrop-a) }</style>"
}

test "a style sheet in SVG is read whole, and ends at the first tag" {
  expect marked("<svg><style>mask:u<!---->rl(cid:<!-- b -->a)</style>")
    == "<svg><style>mask:url(backdrop-a)</style>"
  tag = each("<g/>", "</g>")
  expect marked("<svg><style>mask:url(cid:a){tag}url(cid:b)</style>")
    == "<svg><style>mask:url(backdrop-a)</style>{tag}url(cid:b)</style>"
  expect marked("<svg><style/>url(cid:a)<g>") == "<svg><style/>url(cid:a)<g>"
}

test "a style sheet that was cut short is rewritten" {
  opening = each("<style>", "<svg><style>")
  expect marked("{opening}mask:url(cid:a)") == "{opening}mask:url(backdrop-a)"
}

test "a style element that closes itself has no sheet" {
  expect marked("<style/>mask:url(cid:a)") == "<style/></style>mask:url(cid:a)"
}

test "attributes that would break the note are removed" {
  expect marked("<base href=//example.com/ target=_top>") == `<base target="_top">`
  expect marked("<meta charset=koi8-r><meta name=viewport>") == "<meta><meta name=viewport>"
  expect marked("<meta http-equiv=refresh content=0>") == `<meta content="0">`
  expect marked("<iframe srcdoc='<img src=a>'></iframe>") == "<iframe></iframe>"
  expect marked("<<base href=a>img src=cid:a>") == "<<base>img src=cid:a>"
}

test "a <plaintext> keeps its text, in an element that can end" {
  expect marked("<plaintext>a &amp;\r\n<b>") == "<pre>a &amp;amp;\n&lt;b&gt;</pre>"
}

test "the charset, the policy and the title come first in the head" {
  expect assemble("Fish & chips", ["<!doctype html><html><head><script></script>"])
    == "<!doctype html><html><head>{head.text()}\n<title>Fish &amp; chips</title>\n<script></script>"
}

test "a section that was cut short doesn't swallow the next" {
  unfinished = each(
    "<!-- a",
    "a</",
    "<style>a",
    "<textarea>a</text",
    "<script><!--<script>",
    "<svg><![CDATA[a",
    `<img src="a`,
  )

  page = assemble(none, [marked(unfinished), "<u>"])
  expect html.tokens(page).last() == :start(html.Tag { name: "u" })
}

// Returns the policy that's in force for all of a page. A browser ignores one outside the head, and
// doesn't apply it to what came earlier, so only the tags that open a head may come before it.
fn policy_of(page: Str) -> Text? {
  for token in html.tokenizer(page) {
    match token {
      :start(tag) if tag.name == "meta" and tag.get("http-equiv") is some(header) => {
        if header != "Content-Security-Policy" { return none }
        return try tag.get("content")
      }
      :start(tag) if tag.name is "html" | "head" | "meta" => {}
      :text(text) if text.is_blank() => {}
      :comment(_) => {}
      :start(_) | :text(_) | :end(_) => return none
    }
  }

  none
}

// Returns the sources that a note allows. The first of `directives` that its policy has decides.
fn allowed_sources(directives: Str) -> Text {
  policy = policy_of(assemble(none, ["<p>"])) else panic("no policy")
  for directive in directives.words() {
    for rule in policy.split(';') {
      (name, sources) = rule.trim().cut(' ')
      if name.equals_no_case_ascii(directive) { return sources else "" }
    }
  }

  "anything"
}

test "the policy lets the saved pictures and the message's own styles show" {
  // To some browsers, a file beside the note isn't 'self'.
  expect allowed_sources("img-src default-src") == "'self' file:"
  expect allowed_sources("style-src-elem style-src default-src") == "'unsafe-inline'"
  expect allowed_sources("style-src-attr style-src default-src") == "'unsafe-inline'"
  expect allowed_sources("font-src default-src") == "data:"
}

test "the policy lets a sender run no script, send no form and load nothing else" {
  // These are the standard's fallbacks. The last two directives have none.
  directives = each(
    "script-src-elem script-src default-src",
    "script-src-attr script-src default-src",
    "worker-src child-src script-src default-src",
    "frame-src child-src default-src",
    "object-src default-src",
    "media-src default-src",
    "connect-src default-src",
    "manifest-src default-src",
    "default-src",
    "form-action",
    "base-uri",
  )

  expect allowed_sources(directives) == "'none'"
}

table Opening | text: Str {
  doctype     | "<!doctype html>"
  root        | "<html>"
  head        | "<head>"
  head_end    | "</head>"
  body        | "<body onload=a()>"
  script      | "<script>"
  title       | "<title>"
  comment     | "<!--"
  comment_end | "-->"
  order_mark  | "\u{feff}"
  space       | "\n"
  words       | "Soup"
  open_tag    | "<meta name='"
  own_policy  | `<meta http-equiv="Content-Security-Policy" content="default-src *">`
}

test "however a message begins, our policy is in force first" (bodies: List<List<Opening>>) {
  sections = bodies.map(pieces => marked(pieces.map(piece => piece.text).join("")))
  expect policy_of(assemble("Soup", sections)) is some(policy)
    and policy == policy_of(assemble(none, []))
}

test "the heading is the first thing in the body" {
  (before, after) = each(
    ("", "Soup"),
    ("<!doctype html>\n", "<p hidden>Soup<body>"),
    ("<html><head><title>A</title><style>p \{}</style><link></head>\n<body id=a>", "\nSoup"),
    ("<head><!-- a --><script>a</script></head>", "<table><tr>"),
    ("<head><meta>", "<template><body>"),
  )

  expect assemble(none, [before + after], "<u>Ann</u>").replace("{head.text()}\n", "")
    == "{before}<u>Ann</u>{after}"
}

test "however a message begins, the heading is shown first" (bodies: List<List<Opening>>) {
  sections = bodies.map(pieces => marked(pieces.map(piece => piece.text).join("")))
  page = assemble("Soup", sections, "<u>Ann</u>")
  expect policy_of(page) == policy_of(assemble(none, []))

  tokens = html.tokens(page)
  heading_at = tokens.find(:start(html.Tag { name: "u" })) else panic("no heading")
  for at in 1..heading_at {
    if tokens[at] is :text(text) and not text.is_blank() {
      expect tokens[..at].last_where(token => token is not :text(_)) is some(:start(tag))
        and tag.name is "title" | "script"
    }
  }
}

// Every element whose contents a browser may not read as markup, and some whose contents it does.
type Element =
  | script
  | style
  | title
  | textarea
  | iframe
  | noembed
  | noframes
  | noscript
  | xmp
  | plaintext
  | span
  | object

table Closing | text: Str {
  bare        | "/>"
  spaced      | "\n/>"
  with_value  | ` id="a>b"/>`
}

table Context | before: Str            | after: Str {
  top         | ""                     | ""
  head        | "<head>"               | "</head>"
  drawing     | "<svg>"                | "</svg>"
  in_drawing  | "<svg><foreignObject>" | "</foreignObject></svg>"
  comment     | "<!--"                 | "-->"
}

test "what follows a tag that closes itself is shown, and its references are rewritten" (
  tags: List<(Element, Closing, Context, Bool)>,
) {
  var source = "", expected = ""
  for at, (element, closing, context, is_upper) in tags {
    name = if is_upper { element.name.upper_ascii() } else { element.name }
    source.add("{context.before}<{name}{closing.text}{context.after}Dish {at}<img src=cid:{at}>")
    expected.add("Dish {at}[picture-{at}]")
  }

  // A browser that has scripts turned on reads a <noscript> as it does a <noembed>.
  page = assemble(none, [marked(source)]).lower_ascii().replace("noscript", "noembed")
  var shown = ""
  for token in html.tokenizer(page.replace("dish", "Dish")) {
    match token {
      :text(text) => shown.add(text.trim())
      :start(tag) if tag.name == "img" => shown.add("[{tag.get("src") else ""}]")
      else => {}
    }
  }

  expect shown == expected
}
