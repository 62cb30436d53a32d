import ./samples { html, multipart, plain }

fn bodies(source: [u8]) -> List<Text> { parse(source).bodies.map(body => body.html) }

test "the HTML version is chosen over the plain one" {
  expect bodies(multipart("alternative", [plain("Soup"), html("<b>Soup</b>")])) == ["<b>Soup</b>"]
}

test "plain text is escaped, and keeps its lines" {
  expect bodies(plain("1 < 2\n<img>"))
    == ["<div style=\"white-space: pre-wrap\">1 &lt; 2\n&lt;img&gt;</div>"]
}

test "the transfer encoding and the charset are decoded" {
  header =
    "Content-Type: text/html; charset=iso-8859-1\r\nContent-Transfer-Encoding: quoted-printable"
  expect bodies("{header}\r\n\r\n<p id=3Da>Cr=E8=\r\nme") == ["<p id=a>Crème"]
}

test "a file with no header isn't mail" {
  expect parse(each("", "<html>Soup</html>")) fails NotMail {}
}
