import ./samples { after_policy, file, html, multipart, png }

fn export(parts: [Text]) -> Note { from_message(message.parse(multipart("related", parts))) }

fn Note.body(self) -> Str { after_policy(@page) }

fn Note.listing(self) -> List<Text> {
  @links.folder.files.map(saved => "{saved.name}={saved.contents.utf8_lossy()}")
}

test "parts that nothing refers to are kept, and linked from the note" {
  exported = export([
    html("<p>Soup</p>"),
    png("a", "a&b #1.png", "A"),
    file("application/pdf", "receipt.pdf", "R"),
  ])

  expect exported.listing() == ["a&b #1.png=A", "receipt.pdf=R"]
  expect exported.body() == """
    <p>Soup</p>
    <hr>
    <h2>Attachments</h2>
    <ul>
    <li><a href="./a%26b%20%231.png">a&amp;b #1.png</a></li>
    <li><a href="./receipt.pdf">receipt.pdf</a></li>
    </ul>

    """
}

test "parts with the same name and contents are each saved" {
  expect export([html(""), png("a", "a.png", "A"), png("a", "a.png", "A")]).listing()
    == ["a.png=A", "a-2.png=A"]
}

test "a part can't take the name of the page or the report" {
  expect export([html(""), file("text/plain", "report.txt", "X")]).listing() == ["report-2.txt=X"]
  expect export([html(""), file("text/html", "NOTE.html", "X")]).listing() == ["NOTE-2.html=X"]
}

test "references point at the saved file, which is saved once" {
  exported =
    export([html("<img src=cid:a%40b><td background=cid:a@b>"), png("a@b", "a #1.png", "A")])
  expect exported.body() == `<img src="a%20%231.png"><td background="a%20%231.png">`
  expect exported.listing() == ["a #1.png=A"]
}

test "a part that's referred to but can't be seen is an attachment too" {
  pdf = "Content-ID: <c>\n" + file("application/pdf", "c.pdf", "C")
  exported = export([
    html("<a href=cid:a><object data=cid:b><img src=cid:c><img src=cid:d><a href=cid:d>"),
    png("a", "a.png", "A"),
    png("b", "b.png", "B"),
    pdf,
    png("d", "d.png", "D"),
  ])

  expect exported.links.parts.map(part => part.is_attachment()) == [true, true, true, false]
}

test "bodies that use the same ID each show their own picture" {
  source = multipart("mixed", ["a.png", "b.png"].map(name => {
    multipart("related", [html("<img src=cid:x>"), png("x", name, name)])
  }))

  expect from_message(message.parse(source)).body()
    == "<img src=\"a.png\">\n<hr>\n<img src=\"b.png\">"
}

test "a reference to a missing part names a placeholder, even if a file has that name" {
  exported = export([
    html("<img src=cid:a.png><a href=cid:a.png><img src=a.png>"),
    png("a", "a.png", "A"),
    file("image/svg+xml", "missing-1.svg", "B"),
  ])

  expect exported.body()
    .starts_with(`<img src="missing-1-2.svg"><a href="missing-1-2.svg"><img src="missing-2.svg">`)
  expect exported.links.folder.files.map(saved => saved.name)
    == ["a.png", "missing-1.svg", "missing-1-2.svg", "missing-2.svg"]
}

test "an image from outside the message names a placeholder" {
  address = each("https://example.com/a.png", "//example.com/a", "file:///a.png", "../a.png", "")
  expect export([html("<img src='{address}'>")]).body() == `<img src="missing-1.svg">`
}

test "a missing backdrop draws nothing behind the text" {
  files = export([html("<td background=cid:a><img src=cid:a>")]).links.folder.files
  expect files.map(saved => saved.contents.contains("Missing image")) == [false, true]
}

test "links to the web, and backgrounds that name nothing, stay as they are" {
  source = `<a href=https://example.com/a.png><td background="">`
  expect export([html(source)]).body() == source
}

test "an included picture isn't displaced by a larger one on the web" {
  exported = export([
    html("<picture><source srcset=//example.com/a><img src=cid:a srcset='//example.com/b 2x'>"),
    png("a", "a.png", "A"),
  ])

  expect exported.body() == `<picture><source srcset=""><img src="a.png" srcset="">`
  expect exported.links.placeholders.map(each_one => each_one.address)
    == ["//example.com/a", "//example.com/b"]
}

test "a picture in a data: address is saved as a file, once" {
  address = "data:image/gif;base64,QUJD"
  exported = export([html("<img src={address}><p style=background:url({address})>")])
  expect exported.body() == `<img src="embedded.gif"><p style="background:url(embedded.gif)">`
  expect exported.listing() == ["embedded.gif=ABC"]
  expect exported.report == "Saved note.html with 1 inline image.\n"
}

test "the subject is the note's title" {
  mail = message.parse("Subject: =?utf-8?Q?Cr=C3=A8me?=\n" + html("<p>"))
  expect from_message(mail).body() == "<title>Crème</title>\n<p>"
}
