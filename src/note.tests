// note_matching.tests and note_markup.tests have more of this module's tests.
import ./sample_pages { after_policy, heading_of }
import ./samples { file, html, multipart, plain, png }

pub fn export(parts: [Text]) -> Note { from_message(message.parse(multipart("related", parts))) }

pub fn body_of(exported: Note) -> Str { after_policy(exported.page) }

fn Note.listing(self) -> List<Text> {
  @links.folder.files.map(saved => "{saved.name}={saved.contents.utf8_lossy()}")
}

// The ways that HTML can ask for an image. ADDRESS stands for its address.
pub const image_markup: List<Text> = [
  "<img src=ADDRESS>",
  "<img lowsrc=ADDRESS>",
  "<img srcset='ADDRESS 2x'>",
  "<image src=ADDRESS>",
  "<input type=image src=ADDRESS>",
  "<video poster=ADDRESS></video>",
  "<svg><image href=ADDRESS /></svg>",
  "<svg><image xlink:href=ADDRESS /></svg>",
  "<svg><filter><feImage href=ADDRESS /></filter></svg>",
  "<svg><filter><feImage xlink:href=ADDRESS /></filter></svg>",
  "<svg><rect mask='url(ADDRESS)'/></svg>",
  "<svg><rect cursor='url(ADDRESS), auto'/></svg>",
  "<body background=ADDRESS>",
  "<table background=ADDRESS>",
  "<link rel=icon href=ADDRESS>",
  "<embed src=ADDRESS>",
  "<iframe src=ADDRESS></iframe>",
  "<object data=ADDRESS></object>",
  "<noscript><img src=ADDRESS></noscript>",
  "<ul style='list-style-image: url(ADDRESS)'>",
  "<style>@media print \{ p::before \{ content: url(ADDRESS) } }</style>",
  "<style>p \{ background: -webkit-image-set('ADDRESS' 1x) }</style>",
  "<svg><style>g \{ mask: url(ADDRESS) }</style></svg>",
]

// Saved parts

test "parts that nothing refers to are kept, and linked from the note" {
  exported = export([
    html("<p>Soup</p>"),
    png("a", "a&b #1.png", "A"),
    file("application/pdf", "receipt.pdf", "R"),
  ])

  expect exported.listing() == ["a&b #1.png=A", "receipt.pdf=R"]
  expect body_of(exported) == """
    <p>Soup</p>
    <hr>
    <h2>Attachments</h2>
    <ul>
    <li><a href="./a%26b%20%231.png">a&amp;b #1.png</a></li>
    <li><a href="./receipt.pdf">receipt.pdf</a></li>
    </ul>

    """
}

test "parts with the same name and contents are each saved" {
  expect export([html(""), png("a", "a.png", "A"), png("a", "a.png", "A")]).listing()
    == ["a.png=A", "a-2.png=A"]
}

test "a part can't take the name of the page or the report" {
  expect export([html(""), file("text/plain", "report.txt", "X")]).listing() == ["report-2.txt=X"]
  expect export([html(""), file("text/html", "NOTE.html", "X")]).listing() == ["NOTE-2.html=X"]
}

test "a part that's referred to but can't be seen is an attachment too" {
  pdf = "Content-ID: <c>\n" + file("application/pdf", "c.pdf", "C")
  exported = export([
    html("<a href=cid:a><object data=cid:b><img src=cid:c><img src=cid:d><a href=cid:d>"),
    png("a", "a.png", "A"),
    png("b", "b.png", "B"),
    pdf,
    png("d", "d.png", "D"),
  ])

  expect exported.links.parts.map(part => part.is_attachment()) == [true, true, true, false]
}

test "a drawing that's sent with no type or name is saved so that a browser shows it" {
  drawing = "Content-ID: <a>\nContent-Type: application/octet-stream\n\n<svg/>"
  exported = export([html("<img src=cid:a>"), drawing])
  expect body_of(exported) == `<img src="image.svg">`
  expect exported.report == "Saved note.html with 1 inline image.\n"
}

// References

test "references point at the saved file, which is saved once" {
  exported =
    export([html("<img src=cid:a%40b><td background=cid:a@b>"), png("a@b", "a #1.png", "A")])
  expect body_of(exported) == `<img src="a%20%231.png"><td background="a%20%231.png">`
  expect exported.listing() == ["a #1.png=A"]
}

test "HTML that follows its plain version in a multipart/related is the note" {
  exported = export([plain("Soup"), html("<img src=cid:a>"), png("a", "a.png", "A")])
  expect body_of(exported).ends_with(`<img src="a.png">`)
  expect exported.listing() == ["a.png=A"]
}

test "a reference to a missing part names a placeholder, even if a file has that name" {
  exported = export([
    html("<img src=cid:a.png><a href=cid:a.png><img src=a.png>"),
    png("a", "a.png", "A"),
    file("image/svg+xml", "missing-1.svg", "B"),
  ])

  expect body_of(exported)
    .starts_with(`<img src="missing-1-2.svg"><a href="missing-1-2.svg"><img src="missing-2.svg">`)
  expect exported.links.folder.files.map(saved => saved.name)
    == ["a.png", "missing-1.svg", "missing-1-2.svg", "missing-2.svg"]
}

test "an image from outside the message names a placeholder" {
  address = each("https://example.com/a.png", "//example.com/a", "file:///a.png", "../a.png", "")
  expect body_of(export([html("<img src='{address}'>")])) == `<img src="missing-1.svg">`
}

test "however an image is asked for, it names its file or a placeholder that's listed" {
  (address, name) = each(
    ("cid:a", "a.png"),
    ("cid:gone", "missing-1.svg"),
    ("https://example.com/a.png", "missing-1.svg"),
  )

  exported = export([html(each(image_markup).replace("ADDRESS", address)), png("a", "a.png", "A")])
  written = exported.page.cut_text("<h2>Attachments").0
  expect written.contains(name) and not written.contains(address)
  expect exported.report.contains("missing-1.svg stands for \"{address}\"") == (name != "a.png")
}

test "a missing backdrop draws nothing behind the text" {
  files = export([html("<td background=cid:a><img src=cid:a>")]).links.folder.files
  expect files.map(saved => saved.contents.contains("Missing image")) == [false, true]
}

test "links to the web, and backgrounds that name nothing, stay as they are" {
  source = `<a href=https://example.com/a.png><td background="">`
  expect body_of(export([html(source)])) == source
}

test "SVG's references to its own elements stay as they are" {
  source = `<svg><filter><feImage href="#a"/></filter><use href="#a" mask="url(#b)"/></svg>`
  expect body_of(export([html(source)])) == source
}

test "an included picture isn't displaced by a larger one on the web" {
  exported = export([
    html("<picture><source srcset=//example.com/a><img src=cid:a srcset='//example.com/b 2x'>"),
    png("a", "a.png", "A"),
  ])

  expect body_of(exported) == `<picture><source srcset=""><img src="a.png" srcset="">`
  expect exported.links.placeholders.map(each_one => each_one.address)
    == ["//example.com/a", "//example.com/b"]
}

test "a picture in a data: address is saved as a file, once" {
  address = "data:image/gif;base64,QUJD"
  exported = export([html("<img src={address}><p style=background:url({address})>")])
  expect body_of(exported) == `<img src="embedded.gif"><p style="background:url(embedded.gif)">`
  expect exported.listing() == ["embedded.gif=ABC"]
  expect exported.report == "Saved note.html with 1 inline image.\n"
}

test "a picture in a data: address is named by its contents" {
  expect export([html("<img src=data:image/svg+xml,GIF89a>")]).listing() == ["embedded.gif=GIF89a"]
}

// The title and the heading

test "the subject is the note's title" {
  mail = message.parse("Subject: =?utf-8?Q?Cr=C3=A8me?=\n" + html("<p>"))
  expect body_of(from_message(mail)) == "<title>Crème</title>\n{heading_of(["Subject: Crème"])}<p>"
}

test "the subject, sender, recipients and date are decoded, and shown above the text" {
  header = """
    date: Mon, 4 Jan 2027 23:30:00 -0800
    TO: ann@example.com,
     =?iso-8859-1?Q?Zo=EB?= <zoe@example.com>
    Cc: bob@example.com
    From: =?utf-8?B?Q2Fmw6k=?= <shop@example.com>
    Subject: Soup

    """

  heading = heading_of([
    "Subject: Soup",
    "From: Café &lt;shop@example.com&gt;",
    "To: ann@example.com, Zoë &lt;zoe@example.com&gt;",
    "Date: Mon, 4 Jan 2027 23:30:00 -0800",
  ])

  expect body_of(from_message(message.parse(header + html("<p>"))))
    == "<title>Soup</title>\n{heading}<p>"
}

test "only the fields that a message has are shown, even if it has no text" {
  name = each("From", "To", "Date")
  source = "{name}: x\n" + each(plain(""), png("a", "a.png", "A"))
  expect body_of(from_message(message.parse(source))).starts_with(heading_of(["{name}: x"]) + "<")
}

// Whole messages

// A model of the spec. Each ID has its field and an address that names it, worked out by hand.
table Id    | field: Str | address: Str {
  plain     | "<a@b>"    | "cid:a@b"
  capital   | "<A@b>"    | "CID:%41%40b"
  percent   | "<a%40b>"  | "cid:a%2540b"
  bare      | "a"        | "cid:a"
  file_name | "<a.png>"  | "cid:a.png"
}

table Name    | text: Str {
  plain       | "a.png"
  capital     | "A.PNG"
  numbered    | "a-2.png"
  hidden      | ".a.png"
  outside     | "../a.png"
  control     | "=?utf-8?Q?a=0A.png?="
  awkward     | "a') #%41&amp;.png"
  page        | "note.html"
  placeholder | "missing-1.svg"
  empty       | ""
}

table Place  | before: Str                 | after: Str {
  source     | `<img src="`                | `">`
  list       | `<img srcset="`             | ` 2x">`
  background | `<td background="`          | `">`
  style      | `<p style="background:url(` | `)">`
  sheet      | `<style>p{background:url('` | `')}</style>`
}

data Picture { id: Id?, name: Name, media_type: MediaType }

table MediaType | text: Str {
  png           | "image/png"
  svg           | "image/svg+xml"
  unknown       | "image/x-unknown"
}

test "matches a model of the spec" (pictures: List<Picture>, references: List<(Id, Place)>) {
  lines = references.map(((id, place)) => "{place.before}{id.address}{place.after}\n")
  var parts: List<Text> = [html(lines.join(""))]
  for at, picture in pictures {
    id_field = picture.id.map(id => "Content-ID: {id.field}\n") else ""
    parts.push(id_field + file(picture.media_type.text, picture.name.text, "picture {at}"))
  }

  exported = export(parts)
  files = exported.links.folder.files
  names = files.map(saved => saved.name.lower_ascii()) + ["note.html", "report.txt"]
  expect Set.of(names).size == names.size
  expect not names.any(name => name.has('/') or name.has_controls() or name.starts_with("."))

  // Each reference shows the first picture with its ID, or else a placeholder that's listed.
  var shown = Set<Int>()
  written = body_of(exported).lines()
  for line_at, (id, place) in references {
    address = written[line_at].trim_prefix(place.before).trim_suffix(place.after)
    target =
      files.first_where(saved => saved.name == address.percent_decode()) else panic("no file")
    if pictures.find_where(picture => picture.id == id) is some(at) {
      expect target.contents == "picture {at}".bytes
      shown.add(at)
    } else {
      expect target.contents.starts_with("<svg")
      expect exported.report.contains("\n  {target.name} stands for \"{id.address}\"\n")
    }
  }

  // Each picture is saved once, and is listed and linked if and only if it isn't shown.
  for at in 0..pictures.size {
    copies = files.filter(saved => saved.contents == "picture {at}".bytes)
    expect copies.size == 1
    name = copies[0].name
    expect exported.report.contains("\n  {name}\n") == not shown.has(at)
    expect exported.page.contains("<a href=\"./{name.percent_encode()}\">") == not shown.has(at)
  }
}

test "no damage to a message makes the export panic" (position: u16, new_byte: u8?) {
  body = html("<style>p\{background:url('cid:\\61')}</style><img srcset='cid:a 2x' src=data:,a>")
  var source = multipart("related", [body, png("a", "a.png", "ABC")]).into_bytes()
  at = Int(position) % source.size
  if new_byte is some(byte) { source[at] = byte } else { source.truncate(at) }
  mail = message.parse(source) catch message.NotMail(_) {
    expect at <= "Content-Type".size
    return
  }

  expect from_message(mail).links.parts.size == mail.parts.size
}
