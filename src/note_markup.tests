// Tests that no markup, however broken or crafted, gets past the rewriting of a note.
import codec
import html as tokenizer
import url
import ./message
import ./note { Note, body_of, export, from_message, image_markup }
import ./sample_pages { tag_names }
import ./samples { html, multipart, png }

// Markup that's left open

test "a <plaintext> doesn't swallow the attachments" {
  exported = export([html("<plaintext>Soup"), png("a", "a.png", "A")])
  expect tag_names(exported.page).has("a")
}

test "SVG that one body leaves open doesn't change how the next is read" {
  (first, second) = each(
    ("<svg><title>", "<![CDATA["),
    ("<svg><foreignObject>", "</foreignObject><style><img src=//example.com/a></style>"),
  )

  source = multipart("mixed", [html(first), html(second), png("a", "a.png", "A")])
  tags = tag_names(from_message(message.parse(source)).page)
  expect tags.has("a") and not tags.has("img")
}

test "a <noscript> can't hide a picture or a redirect" {
  hidden =
    each("<img src=//example.com/a>", "<meta http-equiv=refresh content=0;url=//example.com>")
  page = export([html("<noscript><p title='</noscript>{hidden}'>")]).page

  // A browser that has scripts turned on skips to this end tag, whatever the policy says.
  (_, some(rest)) = page.cut_text("</noscript>") else panic("no end tag")
  expect tag_names(rest) == []
}

test "a missed message that HTML would drop is reported as damage" {
  (opening, is_dropped) =
    each(("<script>", true), ("<iframe>", true), (`<a id="`, true), ("", false))
  exported =
    from_message(message.parse(html("Soup{opening}\n\nFrom ann\nSubject: Two\n\n<p>Leeks")))
  expect exported.page.contains("Subject: Two") == not is_dropped
  expect exported.is_damaged == is_dropped
  expect exported.report.contains("may be another message") == is_dropped
  expect not export([html("Soup{opening}\n\nFrom our shop <img\nstyle=a:b src=cid:a>")]).is_damaged
}

// Generated scraps of markup

table Scrap   | text: Str {
  image       | "<img src="
  cid         | "cid:a"
  web         | "//example.com/a"
  open        | "<"
  close       | ">"
  quote       | `"`
  comment     | "<!--"
  comment_end | "-->"
  empty_tag   | "</>"
  style       | "<style>"
  style_end   | "</style>"
  svg         | "<svg>"
  cdata       | "<![CDATA["
  meta        | "<meta charset=a>"
  script      | "<script>"
  title       | "<title>"
  textarea    | "<textarea>"
  iframe      | "<iframe>"
  noembed     | "<noembed>"
  noframes    | "<noframes>"
  xmp         | "<xmp>"
  plaintext   | "<plaintext>"
  self_closed | "<iframe/>"
  no_text     | "<plaintext/>"
  url         | "url("
  svg_end     | "</svg>"
  svg_html    | "<foreignObject>"
  html_end    | "</foreignObject>"
  math        | "<math>"
  math_html   | "<mtext>"
  math_end    | "</math>"
  whole_image | "<img src=//example.com/a>"
  redirect    | "<meta http-equiv=refresh>"
  value       | "<p title='"
  value_end   | "'>"
  end_tag     | "</p "
  hint        | "<link rel=preconnect href=//example.com>"
}

fn export_scraps(bodies: [List<Scrap>]) -> Note {
  sections = bodies.map(scraps => html(scraps.map(scrap => scrap.text).join("")))
  pictures = [png("a", "a.png", "A"), png("b", "b.png", "B")]
  from_message(message.parse(multipart("mixed", sections + pictures)))
}

test "however broken the HTML, each img names a saved file" (bodies: List<List<Scrap>>) {
  exported = export_scraps(bodies)
  var is_attachment_linked = false
  for token in tokenizer.tokenizer(exported.page) {
    :start(tag) = token else continue
    if tag.name is not "img" | "a" | "link" { continue }
    address = tag.get(if tag.name == "img" { "src" } else { "href" }) else continue
    name = address.trim_prefix("./")
    expect exported.links.folder.files.any(saved => saved.name == name)
    if name == "b.png" { is_attachment_linked = true }
  }

  expect is_attachment_linked
}

test "whatever a body leaves open, what follows is read as HTML" (body: List<Scrap>) {
  // Only HTML takes the first of these for a comment, and the second for text.
  probe = "<![CDATA[><u>]]></title></foreignObject></mtext><xmp><s></xmp>"
  tags = tag_names(export_scraps([body]).page + probe)
  expect tags.last_items(2) == ["u", "xmp"]
}

// This assumes nothing about what a browser takes for a comment, a value or raw text.
test "wherever a browser finds a tag, it's one that was rewritten" (bodies: List<List<Scrap>>) {
  exported = export_scraps(bodies)
  for at, byte in exported.page.bytes {
    if byte != '<' { continue }
    some(:start(tag)) = tokenizer.tokenizer(exported.page[at..]).first() else continue
    if tag.name == "img" and tag.get("src") is some(address) {
      expect exported.links.folder.files.any(saved => saved.name == address)
    }

    if tag.name == "meta" { expect tag.get("http-equiv") != "refresh" }
    if tag.name == "link" { expect leads_inside(tag.get("href") else "") }
  }
}

test "a field is never markup" (scraps: List<Scrap>) {
  name = each("Subject", "From", "To", "Date")
  value = scraps.map(scrap => scrap.text).join("") + "&amp;</div>"
  mail = message.parse("{name}: =?utf-8?B?{codec.base64(value)}?=\n" + html("<p>"))
  page = from_message(mail).page
  expect tag_names(page).filter(tag => tag != "title") == ["meta", "meta", "div", "p"]

  texts = tokenizer.tokens(page).filter_map(token => if token is :text(text) { text } else { none })
  expect texts.join("").ends_with("\n{name}: {value}\n")
}

// Addresses outside the folder

// Whether a browser that has a note open would look for `written` in the note's folder.
fn leads_inside(written: Str) -> Bool {
  address = written.trim().replace("\n", "").replace(`\`, "/")
  if address.bytes is [drive, '|', ..] and drive.is_letter() { return false }
  url.resolve("file:///notes/soup/note.html", address.replace(" ", "%20")) is some(whole)
    and whole.starts_with("file:///notes/soup/")
}

// Ways to ask for an image that aren't found as references.
const hidden_image_markup: List<Text> = [
  "<p style=\"--a: 'ADDRESS'; background: image-set(var(--a))\">",
  "<p style='background: var(--a, @b) url(ADDRESS)'>",
  "<style>p \{ --a: <!--url(/*); background: url(ADDRESS) }</style>",
  "<svg><style>g \{ mask: var(--a, @b) url(ADDRESS) }</style></svg>",
  "<svg><image><set attributeName=href to=ADDRESS /></image></svg>",
  "<svg><image><animate attributeName=href values='a.png; ADDRESS' /></image></svg>",
  "<svg><g><animate attributeName=mask from='url(ADDRESS)' /></g></svg>",
  "<svg><use href=ADDRESS#a /></svg>",
  "<svg><rect fill='url(ADDRESS#a)' /></svg>",
]

test "however an image is asked for, it can't be another note's" {
  address = each("../undated%20Soup/a.png", "/notes/undated%20Soup/a.png", "file:../Soup/a.png")
  page = export([html(each(image_markup + hidden_image_markup).replace("ADDRESS", address))]).page
  expect page.contains("image-set(#") or not page.replace("url(#{address})", "").contains(address)
}

test "SVG's harmless paints and animations stay as they are" {
  source = `<svg><use href="#:a:" fill="url(#b) red"/><set to="rgb(0 0 0 / 50%)" values="0;1.5"/>`
  expect body_of(export([html(source)])) == source + "</svg>"
}

table Stretch  | text: Str {
  web          | "https://example.com"
  scheme       | "HTTP:"
  file         | "file:"
  data         | "data:,"
  cid          | "cid:a"
  name         | "c"
  slash        | "/"
  backslash    | `\`
  entity_slash | "&sol;"
  dot          | "."
  parent       | ".."
  escaped_dot  | "%2E"
  drive        | "|"
  query        | "?"
  space        | " "
  line_break   | "\n"
}

type Stretches = List<Stretch> where it.size <= 5

test "whatever its rel, no <link> names anything outside the folder" (stretches: Stretches) {
  written = stretches.map(stretch => stretch.text).join("")
  var source = ""
  for rel in ["", "preconnect", "DNS-Prefetch", "stylesheet", "preload", "icon prefetch", "new"] {
    for name in ["href", "HREF", "xlink:href", "src", "imagesrcset"] {
      link = "<link rel='{rel}' {name}='{written}'>"
      source.add("{link}<svg>{link}</svg>")
    }
  }

  for token in tokenizer.tokens(export([html(source), png("a", "a.png", "A")]).page) {
    :start(tag) = token else continue
    if tag.name != "link" { continue }
    for (name, value) in tag.attributes { expect name == "rel" or leads_inside(value) }
  }
}

test "a <link> keeps an address in the folder, and is reported as any reference is" {
  exported = export([
    html(
      "<link href=./css/a.css><link href=#top href=//example.com>"
        + "<link href=cid:a><link href=cid:gone>"
        + "<link rel='icon preconnect' href=//example.com/a>"
        + "<link rel=preload imagesrcset='b.png 1x, //example.com/b 2x' href=//example.com/c>"
    ),
    png("a", "a..b c.png", "A"),
  ])

  expect body_of(exported).lines()[0]
    == `<link href="./css/a.css"><link href="#top"><link href="a..b%20c.png">`
      + `<link href="missing-1.svg"><link rel="icon preconnect" href="missing-2.svg">`
      + `<link rel="preload">`
  expect exported.links.placeholders.map(each_one => each_one.address)
    == ["cid:gone", "//example.com/a"]
}
