import codec
import html as tokenizer
import url
import ./sample_pages { after_policy, heading_of, tag_names }
import ./samples { attached, file, html, multipart, plain, png }

fn export(parts: [Text]) -> Note { from_message(message.parse(multipart("related", parts))) }

fn Note.body(self) -> Str { after_policy(@page) }

fn Note.listing(self) -> List<Text> {
  @links.folder.files.map(saved => "{saved.name}={saved.contents.utf8_lossy()}")
}

test "parts that nothing refers to are kept, and linked from the note" {
  exported = export([
    html("<p>Soup</p>"),
    png("a", "a&b #1.png", "A"),
    file("application/pdf", "receipt.pdf", "R"),
  ])

  expect exported.listing() == ["a&b #1.png=A", "receipt.pdf=R"]
  expect exported.body() == """
    <p>Soup</p>
    <hr>
    <h2>Attachments</h2>
    <ul>
    <li><a href="./a%26b%20%231.png">a&amp;b #1.png</a></li>
    <li><a href="./receipt.pdf">receipt.pdf</a></li>
    </ul>

    """
}

test "parts with the same name and contents are each saved" {
  expect export([html(""), png("a", "a.png", "A"), png("a", "a.png", "A")]).listing()
    == ["a.png=A", "a-2.png=A"]
}

test "a part can't take the name of the page or the report" {
  expect export([html(""), file("text/plain", "report.txt", "X")]).listing() == ["report-2.txt=X"]
  expect export([html(""), file("text/html", "NOTE.html", "X")]).listing() == ["NOTE-2.html=X"]
}

test "references point at the saved file, which is saved once" {
  exported =
    export([html("<img src=cid:a%40b><td background=cid:a@b>"), png("a@b", "a #1.png", "A")])
  expect exported.body() == `<img src="a%20%231.png"><td background="a%20%231.png">`
  expect exported.listing() == ["a #1.png=A"]
}

test "a part that's referred to but can't be seen is an attachment too" {
  pdf = "Content-ID: <c>\n" + file("application/pdf", "c.pdf", "C")
  exported = export([
    html("<a href=cid:a><object data=cid:b><img src=cid:c><img src=cid:d><a href=cid:d>"),
    png("a", "a.png", "A"),
    png("b", "b.png", "B"),
    pdf,
    png("d", "d.png", "D"),
  ])

  expect exported.links.parts.map(part => part.is_attachment()) == [true, true, true, false]
}

test "bodies that use the same ID each show their own picture" {
  source = multipart("mixed", ["a.png", "b.png"].map(name => {
    multipart("related", [html("<img src=cid:x>"), png("x", name, name)])
  }))

  expect from_message(message.parse(source)).body()
    == "<img src=\"a.png\">\n<hr>\n<img src=\"b.png\">"
}

test "HTML that follows its plain version in a multipart/related is the note" {
  exported = export([plain("Soup"), html("<img src=cid:a>"), png("a", "a.png", "A")])
  expect exported.body().ends_with(`<img src="a.png">`)
  expect exported.listing() == ["a.png=A"]
}

test "an attached message's picture doesn't displace the message's own" {
  source = multipart("mixed", [
    html("<img src=cid:x>"),
    attached(png("x", "attached.png", "A")),
    multipart("related", [html(""), png("x", "own.png", "B")]),
  ])

  expect from_message(message.parse(source)).body().starts_with(`<img src="own.png">`)
}

test "a reference to a missing part names a placeholder, even if a file has that name" {
  exported = export([
    html("<img src=cid:a.png><a href=cid:a.png><img src=a.png>"),
    png("a", "a.png", "A"),
    file("image/svg+xml", "missing-1.svg", "B"),
  ])

  expect exported.body()
    .starts_with(`<img src="missing-1-2.svg"><a href="missing-1-2.svg"><img src="missing-2.svg">`)
  expect exported.links.folder.files.map(saved => saved.name)
    == ["a.png", "missing-1.svg", "missing-1-2.svg", "missing-2.svg"]
}

test "an image from outside the message names a placeholder" {
  address = each("https://example.com/a.png", "//example.com/a", "file:///a.png", "../a.png", "")
  expect export([html("<img src='{address}'>")]).body() == `<img src="missing-1.svg">`
}

// The ways that HTML can ask for an image. ADDRESS stands for its address.
const image_markup: List<Text> = [
  "<img src=ADDRESS>",
  "<img lowsrc=ADDRESS>",
  "<img srcset='ADDRESS 2x'>",
  "<image src=ADDRESS>",
  "<input type=image src=ADDRESS>",
  "<video poster=ADDRESS></video>",
  "<svg><image href=ADDRESS /></svg>",
  "<svg><image xlink:href=ADDRESS /></svg>",
  "<svg><filter><feImage href=ADDRESS /></filter></svg>",
  "<svg><filter><feImage xlink:href=ADDRESS /></filter></svg>",
  "<svg><rect mask='url(ADDRESS)'/></svg>",
  "<svg><rect cursor='url(ADDRESS), auto'/></svg>",
  "<body background=ADDRESS>",
  "<table background=ADDRESS>",
  "<link rel=icon href=ADDRESS>",
  "<embed src=ADDRESS>",
  "<iframe src=ADDRESS></iframe>",
  "<object data=ADDRESS></object>",
  "<noscript><img src=ADDRESS></noscript>",
  "<ul style='list-style-image: url(ADDRESS)'>",
  "<style>@media print \{ p::before \{ content: url(ADDRESS) } }</style>",
  "<style>p \{ background: -webkit-image-set('ADDRESS' 1x) }</style>",
  "<svg><style>g \{ mask: url(ADDRESS) }</style></svg>",
]

test "however an image is asked for, it names its file or a placeholder that's listed" {
  (address, name) = each(
    ("cid:a", "a.png"),
    ("cid:gone", "missing-1.svg"),
    ("https://example.com/a.png", "missing-1.svg"),
  )

  exported = export([html(each(image_markup).replace("ADDRESS", address)), png("a", "a.png", "A")])
  written = exported.page.cut_text("<h2>Attachments").0
  expect written.contains(name) and not written.contains(address)
  expect exported.report.contains("missing-1.svg stands for \"{address}\"") == (name != "a.png")
}

// Ways to ask for an image that aren't found as references.
const hidden_image_markup: List<Text> = [
  "<p style=\"--a: 'ADDRESS'; background: image-set(var(--a))\">",
  "<p style='background: var(--a, @b) url(ADDRESS)'>",
  "<style>p \{ --a: <!--url(/*); background: url(ADDRESS) }</style>",
  "<svg><style>g \{ mask: var(--a, @b) url(ADDRESS) }</style></svg>",
  "<svg><image><set attributeName=href to=ADDRESS /></image></svg>",
  "<svg><image><animate attributeName=href values='a.png; ADDRESS' /></image></svg>",
  "<svg><g><animate attributeName=mask from='url(ADDRESS)' /></g></svg>",
  "<svg><use href=ADDRESS#a /></svg>",
  "<svg><rect fill='url(ADDRESS#a)' /></svg>",
]

test "however an image is asked for, it can't be another note's" {
  address = each("../undated%20Soup/a.png", "/notes/undated%20Soup/a.png", "file:../Soup/a.png")
  page = export([html(each(image_markup + hidden_image_markup).replace("ADDRESS", address))]).page
  expect page.contains("image-set(#") or not page.replace("url(#{address})", "").contains(address)
}

test "SVG's harmless paints and animations stay as they are" {
  source = `<svg><use href="#:a:" fill="url(#b) red"/><set to="rgb(0 0 0 / 50%)" values="0;1.5"/>`
  expect export([html(source)]).body() == source + "</svg>"
}

test "a drawing that's sent with no type or name is saved so that a browser shows it" {
  drawing = "Content-ID: <a>\nContent-Type: application/octet-stream\n\n<svg/>"
  exported = export([html("<img src=cid:a>"), drawing])
  expect exported.body() == `<img src="image.svg">`
  expect exported.report == "Saved note.html with 1 inline image.\n"
}

test "a missing backdrop draws nothing behind the text" {
  files = export([html("<td background=cid:a><img src=cid:a>")]).links.folder.files
  expect files.map(saved => saved.contents.contains("Missing image")) == [false, true]
}

test "links to the web, and backgrounds that name nothing, stay as they are" {
  source = `<a href=https://example.com/a.png><td background="">`
  expect export([html(source)]).body() == source
}

test "SVG's references to its own elements stay as they are" {
  source = `<svg><filter><feImage href="#a"/></filter><use href="#a" mask="url(#b)"/></svg>`
  expect export([html(source)]).body() == source
}

test "an included picture isn't displaced by a larger one on the web" {
  exported = export([
    html("<picture><source srcset=//example.com/a><img src=cid:a srcset='//example.com/b 2x'>"),
    png("a", "a.png", "A"),
  ])

  expect exported.body() == `<picture><source srcset=""><img src="a.png" srcset="">`
  expect exported.links.placeholders.map(each_one => each_one.address)
    == ["//example.com/a", "//example.com/b"]
}

test "a picture in a data: address is saved as a file, once" {
  address = "data:image/gif;base64,QUJD"
  exported = export([html("<img src={address}><p style=background:url({address})>")])
  expect exported.body() == `<img src="embedded.gif"><p style="background:url(embedded.gif)">`
  expect exported.listing() == ["embedded.gif=ABC"]
  expect exported.report == "Saved note.html with 1 inline image.\n"
}

test "a picture in a data: address is named by its contents" {
  expect export([html("<img src=data:image/svg+xml,GIF89a>")]).listing() == ["embedded.gif=GIF89a"]
}

test "the subject is the note's title" {
  mail = message.parse("Subject: =?utf-8?Q?Cr=C3=A8me?=\n" + html("<p>"))
  expect from_message(mail).body() == "<title>Crème</title>\n{heading_of(["Subject: Crème"])}<p>"
}

test "the subject, sender, recipients and date are decoded, and shown above the text" {
  header = """
    date: Mon, 4 Jan 2027 23:30:00 -0800
    TO: ann@example.com,
     =?iso-8859-1?Q?Zo=EB?= <zoe@example.com>
    Cc: bob@example.com
    From: =?utf-8?B?Q2Fmw6k=?= <shop@example.com>
    Subject: Soup

    """

  heading = heading_of([
    "Subject: Soup",
    "From: Café &lt;shop@example.com&gt;",
    "To: ann@example.com, Zoë &lt;zoe@example.com&gt;",
    "Date: Mon, 4 Jan 2027 23:30:00 -0800",
  ])

  expect from_message(message.parse(header + html("<p>"))).body()
    == "<title>Soup</title>\n{heading}<p>"
}

test "only the fields that a message has are shown, even if it has no text" {
  name = each("From", "To", "Date")
  source = "{name}: x\n" + each(plain(""), png("a", "a.png", "A"))
  expect from_message(message.parse(source)).body().starts_with(heading_of(["{name}: x"]) + "<")
}

test "a field is never markup" (scraps: List<Scrap>) {
  name = each("Subject", "From", "To", "Date")
  value = scraps.map(scrap => scrap.text).join("") + "&amp;</div>"
  mail = message.parse("{name}: =?utf-8?B?{codec.base64(value)}?=\n" + html("<p>"))
  page = from_message(mail).page
  expect tag_names(page).filter(tag => tag != "title") == ["meta", "meta", "div", "p"]

  texts = tokenizer.tokens(page).filter_map(token => if token is :text(text) { text } else { none })
  expect texts.join("").ends_with("\n{name}: {value}\n")
}

// A model of the spec. Each ID has its field and an address that names it, worked out by hand.
table Id    | field: Str | address: Str {
  plain     | "<a@b>"    | "cid:a@b"
  capital   | "<A@b>"    | "CID:%41%40b"
  percent   | "<a%40b>"  | "cid:a%2540b"
  bare      | "a"        | "cid:a"
  file_name | "<a.png>"  | "cid:a.png"
}

table Name    | text: Str {
  plain       | "a.png"
  capital     | "A.PNG"
  numbered    | "a-2.png"
  hidden      | ".a.png"
  outside     | "../a.png"
  control     | "=?utf-8?Q?a=0A.png?="
  awkward     | "a') #%41&amp;.png"
  page        | "note.html"
  placeholder | "missing-1.svg"
  empty       | ""
}

table Place  | before: Str                 | after: Str {
  source     | `<img src="`                | `">`
  list       | `<img srcset="`             | ` 2x">`
  background | `<td background="`          | `">`
  style      | `<p style="background:url(` | `)">`
  sheet      | `<style>p{background:url('` | `')}</style>`
}

data Picture { id: Id?, name: Name, media_type: MediaType }

table MediaType | text: Str {
  png           | "image/png"
  svg           | "image/svg+xml"
  unknown       | "image/x-unknown"
}

test "matches a model of the spec" (pictures: List<Picture>, references: List<(Id, Place)>) {
  lines = references.map(((id, place)) => "{place.before}{id.address}{place.after}\n")
  var parts: List<Text> = [html(lines.join(""))]
  for at, picture in pictures {
    id_field = picture.id.map(id => "Content-ID: {id.field}\n") else ""
    parts.push(id_field + file(picture.media_type.text, picture.name.text, "picture {at}"))
  }

  exported = export(parts)
  files = exported.links.folder.files
  names = files.map(saved => saved.name.lower_ascii()) + ["note.html", "report.txt"]
  expect Set.of(names).size == names.size
  expect not names.any(name => name.has('/') or name.has_controls() or name.starts_with("."))

  // Each reference shows the first picture with its ID, or else a placeholder that's listed.
  var shown = Set<Int>()
  written = exported.body().lines()
  for line_at, (id, place) in references {
    address = written[line_at].trim_prefix(place.before).trim_suffix(place.after)
    target =
      files.first_where(saved => saved.name == address.percent_decode()) else panic("no file")
    if pictures.find_where(picture => picture.id == id) is some(at) {
      expect target.contents == "picture {at}".bytes
      shown.add(at)
    } else {
      expect target.contents.starts_with("<svg")
      expect exported.report.contains("\n  {target.name} stands for \"{id.address}\"\n")
    }
  }

  // Each picture is saved once, and is listed and linked if and only if it isn't shown.
  for at in 0..pictures.size {
    copies = files.filter(saved => saved.contents == "picture {at}".bytes)
    expect copies.size == 1
    name = copies[0].name
    expect exported.report.contains("\n  {name}\n") == not shown.has(at)
    expect exported.page.contains("<a href=\"./{name.percent_encode()}\">") == not shown.has(at)
  }
}

test "a <plaintext> doesn't swallow the attachments" {
  exported = export([html("<plaintext>Soup"), png("a", "a.png", "A")])
  expect tag_names(exported.page).has("a")
}

test "SVG that one body leaves open doesn't change how the next is read" {
  (first, second) = each(
    ("<svg><title>", "<![CDATA["),
    ("<svg><foreignObject>", "</foreignObject><style><img src=//example.com/a></style>"),
  )

  source = multipart("mixed", [html(first), html(second), png("a", "a.png", "A")])
  tags = tag_names(from_message(message.parse(source)).page)
  expect tags.has("a") and not tags.has("img")
}

test "a <noscript> can't hide a picture or a redirect" {
  hidden =
    each("<img src=//example.com/a>", "<meta http-equiv=refresh content=0;url=//example.com>")
  page = export([html("<noscript><p title='</noscript>{hidden}'>")]).page

  // A browser that has scripts turned on skips to this end tag, whatever the policy says.
  (_, some(rest)) = page.cut_text("</noscript>") else panic("no end tag")
  expect tag_names(rest) == []
}

table Scrap   | text: Str {
  image       | "<img src="
  cid         | "cid:a"
  web         | "//example.com/a"
  open        | "<"
  close       | ">"
  quote       | `"`
  comment     | "<!--"
  comment_end | "-->"
  empty_tag   | "</>"
  style       | "<style>"
  style_end   | "</style>"
  svg         | "<svg>"
  cdata       | "<![CDATA["
  meta        | "<meta charset=a>"
  script      | "<script>"
  title       | "<title>"
  textarea    | "<textarea>"
  iframe      | "<iframe>"
  noembed     | "<noembed>"
  noframes    | "<noframes>"
  xmp         | "<xmp>"
  plaintext   | "<plaintext>"
  self_closed | "<iframe/>"
  no_text     | "<plaintext/>"
  url         | "url("
  svg_end     | "</svg>"
  svg_html    | "<foreignObject>"
  html_end    | "</foreignObject>"
  math        | "<math>"
  math_html   | "<mtext>"
  math_end    | "</math>"
  whole_image | "<img src=//example.com/a>"
  redirect    | "<meta http-equiv=refresh>"
  value       | "<p title='"
  value_end   | "'>"
  end_tag     | "</p "
  hint        | "<link rel=preconnect href=//example.com>"
}

fn export_scraps(bodies: [List<Scrap>]) -> Note {
  sections = bodies.map(scraps => html(scraps.map(scrap => scrap.text).join("")))
  pictures = [png("a", "a.png", "A"), png("b", "b.png", "B")]
  from_message(message.parse(multipart("mixed", sections + pictures)))
}

test "however broken the HTML, each img names a saved file" (bodies: List<List<Scrap>>) {
  exported = export_scraps(bodies)
  var is_attachment_linked = false
  for token in tokenizer.tokenizer(exported.page) {
    :start(tag) = token else continue
    if tag.name is not "img" | "a" | "link" { continue }
    address = tag.get(if tag.name == "img" { "src" } else { "href" }) else continue
    name = address.trim_prefix("./")
    expect exported.links.folder.files.any(saved => saved.name == name)
    if name == "b.png" { is_attachment_linked = true }
  }

  expect is_attachment_linked
}

test "whatever a body leaves open, what follows is read as HTML" (body: List<Scrap>) {
  // Only HTML takes the first of these for a comment, and the second for text.
  probe = "<![CDATA[><u>]]></title></foreignObject></mtext><xmp><s></xmp>"
  tags = tag_names(export_scraps([body]).page + probe)
  expect tags.last_items(2) == ["u", "xmp"]
}

// This assumes nothing about what a browser takes for a comment, a value or raw text.
test "wherever a browser finds a tag, it's one that was rewritten" (bodies: List<List<Scrap>>) {
  exported = export_scraps(bodies)
  for at, byte in exported.page.bytes {
    if byte != '<' { continue }
    some(:start(tag)) = tokenizer.tokenizer(exported.page[at..]).first() else continue
    if tag.name == "img" and tag.get("src") is some(address) {
      expect exported.links.folder.files.any(saved => saved.name == address)
    }

    if tag.name == "meta" { expect tag.get("http-equiv") != "refresh" }
    if tag.name == "link" { expect leads_inside(tag.get("href") else "") }
  }
}

// Whether a browser that has a note open would look for `written` in the note's folder.
fn leads_inside(written: Str) -> Bool {
  address = written.trim().replace("\n", "").replace(`\`, "/")
  if address.bytes is [drive, '|', ..] and drive.is_letter() { return false }
  url.resolve("file:///notes/soup/note.html", address.replace(" ", "%20")) is some(whole)
    and whole.starts_with("file:///notes/soup/")
}

table Stretch  | text: Str {
  web          | "https://example.com"
  scheme       | "HTTP:"
  file         | "file:"
  data         | "data:,"
  cid          | "cid:a"
  name         | "c"
  slash        | "/"
  backslash    | `\`
  entity_slash | "&sol;"
  dot          | "."
  parent       | ".."
  escaped_dot  | "%2E"
  drive        | "|"
  query        | "?"
  space        | " "
  line_break   | "\n"
}

type Stretches = List<Stretch> where it.size <= 5

test "whatever its rel, no <link> names anything outside the folder" (stretches: Stretches) {
  written = stretches.map(stretch => stretch.text).join("")
  var source = ""
  for rel in ["", "preconnect", "DNS-Prefetch", "stylesheet", "preload", "icon prefetch", "new"] {
    for name in ["href", "HREF", "xlink:href", "src", "imagesrcset"] {
      link = "<link rel='{rel}' {name}='{written}'>"
      source.add("{link}<svg>{link}</svg>")
    }
  }

  for token in tokenizer.tokens(export([html(source), png("a", "a.png", "A")]).page) {
    :start(tag) = token else continue
    if tag.name != "link" { continue }
    for (name, value) in tag.attributes { expect name == "rel" or leads_inside(value) }
  }
}

test "a <link> keeps an address in the folder, and is reported as any reference is" {
  exported = export([
    html(
      "<link href=./css/a.css><link href=#top href=//example.com>"
        + "<link href=cid:a><link href=cid:gone>"
        + "<link rel='icon preconnect' href=//example.com/a>"
        + "<link rel=preload imagesrcset='b.png 1x, //example.com/b 2x' href=//example.com/c>"
    ),
    png("a", "a..b c.png", "A"),
  ])

  expect exported.body().lines()[0]
    == `<link href="./css/a.css"><link href="#top"><link href="a..b%20c.png">`
      + `<link href="missing-1.svg"><link rel="icon preconnect" href="missing-2.svg">`
      + `<link rel="preload">`
  expect exported.links.placeholders.map(each_one => each_one.address)
    == ["cid:gone", "//example.com/a"]
}

test "no damage to a message makes the export panic" (position: u16, new_byte: u8?) {
  body = html("<style>p\{background:url('cid:\\61')}</style><img srcset='cid:a 2x' src=data:,a>")
  var source = multipart("related", [body, png("a", "a.png", "ABC")]).into_bytes()
  at = Int(position) % source.size
  if new_byte is some(byte) { source[at] = byte } else { source.truncate(at) }
  mail = message.parse(source) catch message.NotMail(_) {
    expect at <= "Content-Type".size
    return
  }

  expect from_message(mail).links.parts.size == mail.parts.size
}

test "a missed message that HTML would drop is reported as damage" {
  (opening, is_dropped) =
    each(("<script>", true), ("<iframe>", true), (`<a id="`, true), ("", false))
  exported =
    from_message(message.parse(html("Soup{opening}\n\nFrom ann\nSubject: Two\n\n<p>Leeks")))
  expect exported.page.contains("Subject: Two") == not is_dropped
  expect exported.is_damaged == is_dropped
  expect exported.report.contains("may be another message") == is_dropped
  expect not export([html("Soup{opening}\n\nFrom our shop <img\nstyle=a:b src=cid:a>")]).is_damaged
}

test "HTML in a nested multipart/related shows the picture of the one around it" {
  leek = multipart("related", [html(`Leek <img src="cid:1">`), png("1", "leek.png", "L")])
  inner = multipart("related", [html(`Beet <img src="cid:1">`)], boundary: "inner")
  beet = multipart("related", [inner, png("1", "beet.png", "B")])
  exported = from_message(message.parse(multipart("mixed", [leek, beet])))
  expect exported.body() == "Leek <img src=\"leek.png\">\n<hr>\nBeet <img src=\"beet.png\">"
  expect exported.report == "Saved note.html with 2 inline images.\n"
}

// A message's structure. Every text refers to one ID, which every picture has.
type Shape = text | picture | related(List<Shape>) | mixed(List<Shape>)

// A shape with its parts numbered. `own` has the pictures that are in no multipart/related below
// it, and `nested` has the rest, with each multipart/related's own before those nested in it.
data Tree {
  source: Text,
  own: List<Int> = [],
  nested: List<Int> = [],
  texts: List<(Int, Int?)> = [],  // each with the picture that it shows, if that's been found
}

fn grow(shape: Shape, edit count: Int) -> Tree {
  count += 1
  number = count
  match shape {
    :text => Tree { source: html("Dish {number}<img src=cid:a>"), texts: [(number, none)] }
    :picture => Tree { source: png("a", "{number}.png", "A"), own: [number] }
    :mixed(shapes) => grow_all("mixed", shapes, edit count)
    :related(shapes) => {
      tree = grow_all("related", shapes, edit count)
      pictures = tree.own + tree.nested
      texts = tree.texts.map(((text, shown)) => (text, shown else pictures.first()))
      Tree { source: tree.source, nested: pictures, texts }
    }
  }
}

fn grow_all(kind: Str, shapes: [Shape], edit count: Int) -> Tree {
  boundary = "b{count}x"
  trees = shapes.map(shape => grow(shape, edit count))
  Tree {
    source: multipart(kind, trees.map(tree => tree.source), boundary),
    own: trees.flat_map(tree => tree.own),
    nested: trees.flat_map(tree => tree.nested),
    texts: trees.flat_map(tree => tree.texts),
  }
}

type Sibling = picture | bundle | other_body | deep_bundle | picture_after_bundle
type Siblings = List<Sibling> where it.size <= 3

fn Sibling.shape(self) -> Shape {
  match self {
    :picture => :picture
    :bundle => :related([:picture])
    :other_body => :related([:text, :picture])
    :deep_bundle => :related([:mixed([:related([:picture])])])
    :picture_after_bundle => :related([:related([:text, :picture]), :picture])
  }
}

// Each puts what's been built so far in a multipart: first if it's related, or else between others.
type Layer = related(Siblings) | mixed(Siblings, Siblings)
type Layers = List<Layer> where it.size <= 5

test "however parts are nested, a text shows the nearest picture with its ID" (layers: Layers) {
  var shape = Shape.text
  for layer in layers {
    shape = match layer {
      :related(after) => :related([shape] + after.map(sibling => sibling.shape()))
      :mixed(before, after) => :mixed(
        before.map(sibling => sibling.shape()) + [shape] + after.map(sibling => sibling.shape())
      )
    }
  }

  var count = 0
  tree = grow(shape, edit count)
  page = from_message(message.parse(tree.source)).page
  for (text, nearest) in tree.texts {
    // A text that isn't first in its multipart/related is an attachment.
    (_, some(rest)) = page.cut_text("Dish {text}<") else continue
    shown = nearest else (tree.own + tree.nested).min()
    expect rest.starts_with("img src=\"{shown.map(at => "{at}.png") else "missing-1.svg"}\">")
  }
}

// Returns one of the parts that are never images, however they're labeled. Its ID is "a".
fn each_non_picture() -> (Text, Text) {
  (media_type, contents) = each<(Text, Text)>(
    ("application/pdf", "%PDF-1.4"),
    ("image/png", "\r\n\t %pdf"),
    ("image/jpeg", "<HTML>404"),
    ("image/svg+xml", "<!DocType Html><svg/>"),
    ("application/octet-stream", "\n<html lang=en>"),
    ("Text/X-Moz-Deleted", "You deleted an attachment."),
    ("text/x-moz-deleted", "GIF89a\u{0}"),
  )

  ("Content-ID: <a>\n" + file(media_type, each("", "a.png"), contents), contents)
}

test "however an image is asked for, it never gets a part that isn't a picture, or its namesake" {
  (part, contents) = each_non_picture()
  for markup in image_markup {
    exported = export([html(markup.replace("ADDRESS", "cid:a")), part, png("a", "later.png", "A")])
    saved = exported.links.folder.files[0]
    expect saved.contents == contents.bytes

    written = exported.page.cut_text("<h2>Attachments").0
    is_frame = markup.cut(' ').0 is "<embed" | "<iframe" | "<object"
    expect written.contains(saved.name) == is_frame
    expect written.contains("missing-1.svg") == not is_frame

    placeholders =
      "\nReferences to parts that aren't pictures:\n  missing-1.svg stands for \"cid:a\"\n"
    expect exported.report
      == "Saved note.html with 0 inline images.\n"
        + (if is_frame { "" } else { placeholders })
        + "\nImages that nothing refers to, kept as attachments:\n  later.png\n"
        + "\nOther attachments:\n  {saved.name}\n"
  }
}

test "nor does it get such a part of an attached message, or a namesake that follows it" {
  parts: List<Text> = [each_non_picture().0, png("a", "later.png", "A")]
  messages = each(parts, [multipart("mixed", parts)])
  exported = export([html("<img src=cid:a>")] + messages.map(source => attached(source)))
  expect exported.body().starts_with(`<img src="missing-1.svg">`)
  expect exported.report.contains(`missing-1.svg stands for "cid:a"`)
  expect exported.links.parts.filter_map(part => if part.kind == :image { part.name } else { none })
    == ["later.png"]
}

test "a part that only mentions such things, or that's unknown, is still given to a picture" {
  (media_type, contents) = each(
    ("image/png", "A %PDF <html>"),
    ("image/svg+xml", "<!doctype svg><svg><html/></svg>"),
    ("application/octet-stream", "BM"),
  )

  exported =
    export([html("<img src=cid:a>"), "Content-ID: <a>\n" + file(media_type, "a", contents)])
  expect exported.links.placeholders == [] and exported.links.parts[0].usage == :shown
}
