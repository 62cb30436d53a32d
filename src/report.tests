import ./message
import ./note
import ./parts { Part }
import ./samples { catalog_of, file, html, multipart, png }

fn report_on(parts: [Text]) -> Text {
  note.from_message(message.parse(multipart("related", parts))).report
}

test "a complete message has nothing to list" {
  expect report_on([html("<img src=cid:a>"), png("a", "a.png", "A")])
    == "Saved note.html with 1 inline image.\n"
}

test "missing images and attachments are listed" {
  report = report_on([
    html("<img src=https://example.com/t.gif><img src=cid:gone><img src=cid:gone><a href=cid:b>"),
    png("a", "a.png", "A"),
    png("b", "b.png", "B"),
    file("application/pdf", "receipt.pdf", "R"),
  ])

  expect report == """
    Saved note.html with 0 inline images.

    References to parts that the message doesn't have:
      missing-2.svg stands for "cid:gone"

    Images from outside the message, which weren't fetched:
      missing-1.svg stands for "https://example.com/t.gif"

    Images that nothing refers to, kept as attachments:
      a.png

    Other attachments:
      b.png
      receipt.pdf

    """
}

test "an address can't control the terminal" {
  expect report_on([html("<img src='cid:a\u{1b}[2J'>")]).ends_with("\"cid:a\u{fffd}[2J\"\n")
}

test "nor can a file's name, or what's said about damage" {
  parts = message.parse(png("a", "a.png", "A")).parts
  renamed = Part { ..parts[0], wanted_name: "a\n\u{202e}\u{2028}\u{9b}.png" }
  expect write(Links.new([renamed]), []).ends_with(":\n  a____.png\n")
  expect write(Links.new([]), ["a\n\u{1b}b"]).ends_with(":\n  a\u{fffd}\u{fffd}b\n")
}

test "a damaged data: address is listed by its start" {
  expect report_on([html("<img src=data:image/png;base64,{"!".repeat(1000)}>")]) == """
    Saved note.html with 0 inline images.

    Images that are written out in the HTML, but can't be decoded:
      missing-1.svg stands for "data:image/png;base64,{"!".repeat(37)}…"

    """
}

test "a mailbox's report leaves out what's empty, and counts in English" {
  expect write_for_mailbox(catalog_of([])) == "Saved 0 notes from 0 messages.\n"
  expect write_for_mailbox(catalog_of([html("")])) == "Saved 1 note from 1 message.\n"
}

test "a mailbox's report is in mailbox order, and a note may be in several sections" {
  outside = "<img src=//example.com/a><img src=//example.com/b>"
  listed = catalog_of([
    "Subject: Tea\n" + multipart("related", [html("<img src=cid:b>{outside}"), png("a", "a", "")]),
    "just words",
    "Date: 5 Jan 2027 08:00 +0000\nSubject: Soup\n" + html("<img src=cid:a>"),
    "Date: 6 Jan 2027 08:00 +0000\nSubject: Cake\n" + png("a", "a.png", ""),
    html(outside),
    "",
  ])

  expect write_for_mailbox(listed) == """
    Saved 4 notes from 6 messages.

    Messages that can't be read, kept as they came:
      unreadable-2.eml
      unreadable-6.eml

    Damaged notes:
      undated Tea
      2027-01-06 Cake

    Notes with missing images:
      undated Tea
      2027-01-05 Soup

    Notes with images that weren't fetched: 2

    """
}

test "a skipped copy's place has no commas, though a count does" {
  soup = "Message-ID: <a>\nSubject: Soup\n"
  report = write_for_mailbox(catalog_of(List.filled(1000, soup)))
  expect report.starts_with("Saved 1 note from 1,000 messages.\n")
  expect report.ends_with("\n  message 1000 is a copy of undated Soup\n")
}
