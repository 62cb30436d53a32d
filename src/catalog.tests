import ./samples { catalog_of, html }

// Returns the folders of messages that have these days and subjects.
fn folders(messages: [(Text?, Text?)]) -> List<Text> {
  var listed = Catalog.new()
  for (date, subject) in messages {
    mail = Message { subject, sender: none, recipients: none, date }
    _ = listed.add_note(mail, none, note.from_message(mail))
  }

  listed.notes.map(entry => entry.folder)
}

fn folders_on_monday(subjects: [Text]) -> List<Text> {
  folders(subjects.map(subject => (some("Mon, 4 Jan 2027 10:00:00 +0000"), some(subject))))
}

fn after_day(subject: Str) -> Text { folders_on_monday([subject])[0].trim_prefix("2027-01-04") }

test "the day is the Date's, in its own time zone" {
  (date, day) = each(
    ("Mon, 4 Jan 2027 23:30:00 -0800", "2027-01-04"),
    ("Tue, 5 Jan 2027 00:10:00 +0900 (JST)", "2027-01-05"),
    ("4 Jan 99 10:00 XYZ", "1999-01-04"),
    ("Sat, 31 Dec 2016 23:59:60 +0000", "2016-12-31"),
    ("31 Dec 9999 23:59 -1200", "9999-12-31"),
    ("1 Jan 0001 00:00 +1400", "0001-01-01"),
    ("31 Feb 2027 10:00 +0000", "undated"),
    ("soon", "undated"),
  )

  expect folders([(date, "Soup")]) == ["{day} Soup"]
}

test "a message may have no day and no subject" {
  expect folders([(none, none), ("", ""), (none, " \u{a0}\n")])
    == ["undated no subject", "undated no subject-2", "undated no subject-3"]
}

test "white space is joined, and unsafe characters are replaced" {
  expect after_day("\u{3000} Leek \t\r\n\u{a0}soup\u{2028}") == " Leek soup"
  expect after_day("Re: ../a/b?") == " Re_ .._a_b_"
  expect after_day("a\\\u{0}\u{1b}\u{202e}<b>") == " a_____b_"
  expect after_day(".profile") == " .profile"
}

test "a name is cut to 120 bytes, and then loses its last dots and spaces" {
  expect after_day("x".repeat(200)) == " " + "x".repeat(109)
  expect after_day("é".repeat(200)) == " " + "é".repeat(54)
  expect after_day("\u{202e}".repeat(200)) == " " + "_".repeat(109)
  expect after_day("x".repeat(107) + ". and more") == " " + "x".repeat(107)
  expect after_day(". . .") == ""
}

test "namesakes get the first free number, at the very end" {
  expect folders_on_monday(["a.b", "a.b-3", "A.B", "a.b.", "a.b-2", "É", "e\u{301}"])
    == ["a.b", "a.b-3", "A.B-2", "a.b-4", "a.b-2-2", "É", "e\u{301}-2"].map(
      name => "2027-01-04 {name}"
    )
  long = "x".repeat(109)
  expect folders_on_monday([long + "a", long + "b"])[1] == "2027-01-04 {long}-2"
}

table Piece | text: Str {
  letter    | "a"
  capital   | "A"
  dot       | "."
  slash     | "/"
  space     | " "
  line_feed | "\n"
  number    | "-2"
  long      | "ééééééééééééééééééééééééééééééééééééééééééééééééééééé"
}

type Subject = List<Piece> where it.size <= 4

test "folders' names match a simple model" (made: List<Subject>) {
  subjects = made.map(pieces => pieces.map(piece => piece.text).join(""))
  var expected = List<Text>()
  for subject in subjects {
    words = if subject.is_blank() { "no subject" } else { subject.words().list().join(" ") }
    var base = "2027-01-04 {words.replace("/", "_")}"
    while base.size > 120 or base.ends_with(".") or base.ends_with(" ") { _ = base.pop() }

    var name = copy base, number = 1
    while expected.any(taken => taken.equals_no_case_ascii(name)) {
      number += 1
      name = "{base}-{number}"
    }

    expected.push(name)
  }

  expect folders_on_monday(subjects) == expected
}

test "an unreadable message is named by its place in the mailbox" {
  expect catalog_of(["words", html(""), "", html(""), "more words"]).unreadable
    == ["unreadable-1.eml", "unreadable-3.eml", "unreadable-5.eml"]
}

test "any placeholder is a missing image, unless it's for one from outside" {
  (markup, is_missing, is_outside) = each(
    ("<img src=data:,A><a href=https://example.com/>", false, false),
    ("<img src=cid:a>", true, false),
    ("<a href=cid:a>", true, false),
    ("<img src='data:image/png;base64,@'>", true, false),
    ("<img src=https://example.com/a>", false, true),
    ("<td background=//example.com/a><img src=cid:a>", true, true),
  )

  entry = catalog_of([html(markup)]).notes[0]
  expect (entry.has_missing_images, entry.has_outside_images) == (is_missing, is_outside)
}

test "only the start of a very long field is kept" {
  long = "é".repeat(1000)
  entry = catalog_of(["From: {long}\nSubject: {long}x\n\n"]).notes[0]
  expect entry.sender == long and entry.subject == "{long}…"
}
