import ./samples { file, html, multipart, png }

fn export(parts: [Text]) -> Note { from_message(message.parse(multipart("related", parts))) }

fn Note.listing(self) -> List<Text> {
  @folder.files.map(saved => "{saved.name}={saved.contents.utf8_lossy()}")
}

test "parts that nothing refers to are kept, and linked from the note" {
  exported = export([
    html("<p>Soup</p>"),
    png("a", "a&b #1.png", "A"),
    file("application/pdf", "receipt.pdf", "R"),
  ])

  expect exported.listing() == ["a&b #1.png=A", "receipt.pdf=R"]
  expect exported.page == """
    <p>Soup</p>
    <hr>
    <h2>Attachments</h2>
    <ul>
    <li><a href="./a%26b%20%231.png">a&amp;b #1.png</a></li>
    <li><a href="./receipt.pdf">receipt.pdf</a></li>
    </ul>

    """
}

test "parts with the same name and contents are each saved" {
  expect export([html(""), png("a", "a.png", "A"), png("a", "a.png", "A")]).listing()
    == ["a.png=A", "a-2.png=A"]
}

test "a part can't take the page's name" {
  expect export([html(""), file("text/html", "NOTE.html", "X")]).listing() == ["NOTE-2.html=X"]
}
