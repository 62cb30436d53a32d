// These tests run the real main on a simulated machine.
import codec
import exec { Script }
import extra/mbox as library
import server/scenarios {
  CommandResult, check_all_or_nothing, check_concurrent, main_host, read_file, run_command,
  write_file,
}
import ./samples {
  after_policy, attached, file, from_line, heading_of, html, mailbox_of, multipart, png,
  unclosed_multipart,
}

fn with_tool(scene: fn()) {
  soup = html("<p>Soup</p>")
  cake = multipart("related", [html("<img src=cid:a><img src=cid:b>"), png("a", "cake.png", "A")])
  scenarios.run(main, autostart: false, files: [("soup.eml", soup), ("cake.eml", cake)], scene)
}

fn body_of(note_folder: Str) -> Text? {
  page = try read_file("{note_folder}/note.html")
  after_policy(page)
}

test "a message becomes a note, from a file or from standard input" with scenarios {
  with_tool(() => {
    done = CommandResult { stdout: "Saved note.html with 0 inline images.\n" }
    expect run_command("soup.eml soup") == done
    expect body_of("soup") == "<p>Soup</p>"
    expect run_command("- tea", input: html("<p>Tea</p>")) == done
    expect body_of("tea") == "<p>Tea</p>"
  })
}

test "pictures, placeholders and the report are saved beside the note" with scenarios {
  with_tool(() => {
    report = """
      Saved note.html with 1 inline image.

      References to parts that the message doesn't have:
        missing-1.svg stands for "cid:b"

      """

    expect run_command("cake.eml cake") == CommandResult { stdout: report }
    expect read_file("cake/report.txt") == report
    expect body_of("cake") == `<img src="cake.png"><img src="missing-1.svg">`
    expect read_file("cake/cake.png") == "A"
    expect read_file("cake/missing-1.svg") is some(drawing) and drawing.contains("Missing image")
  })
}

// Returns every file on the machine, by its path.
fn files_on_disk() -> Map<Text, List<u8>> {
  var files = Map<Text, List<u8>>()
  main_host().edit_disk(disk => files = disk.files)
  files
}

test "a reference to an empty image names a file that's there" with scenarios {
  source = multipart("related", [html("<img src=cid:a>"), png("a", "a.png", "")])
  with_tool(() => {
    expect run_command("- out", input: source).exit_code == 1
    expect body_of("out") == `<img src="a.png">`
    expect read_file("out/a.png") == ""
  })
}

type Attachments = List<(Text, List<u8>)> where it.size <= 6

test "the disk gains the note's files, and nothing else" (extras: Attachments) with scenarios {
  var parts: List<Text> = [
    html("<img src=cid:a><img src=cid:b><td background=//example.com/c><img src=data:,D>"),
    png("a", "a.png", [0, 255, 13, 10]),
    file("text/plain", "empty.txt", ""),
  ]

  for (name, contents) in extras {
    parts.push(file("application/pdf", "=?utf-8?B?{codec.base64(name)}?=", contents))
  }

  source = multipart("related", parts)
  exported = note.from_message(message.parse(source))
  with_tool(() => {
    var expected = files_on_disk()
    expected["out/note.html"] = exported.page.bytes
    expected["out/report.txt"] = exported.report.bytes
    for saved in exported.links.folder.files { expected["out/{saved.name}"] = saved.contents }

    expect run_command("- out", input: source).stdout == exported.report
    expect files_on_disk() == expected
  })
}

test "a message that can't be read leaves no note" with scenarios {
  words = each("Dear Ann", "<html><p>Soup</html>\n")
  with_tool(() => {
    expect run_command("lost.eml out") == CommandResult {
      exit_code: 2,
      stderr: "mailnote: can't read the message: \"lost.eml\": no such file or folder\n",
    }

    expect run_command("- out", input: words) == CommandResult {
      exit_code: 2,
      stderr: "mailnote: can't read the message: it isn't a mail message, since it has no header\n",
    }

    expect read_file("out/note.html") is none
  })
}

test "a mailbox of two messages isn't taken for one" with scenarios {
  with_tool(() => {
    expect run_command("- out", input: mailbox_of([html("Soup\n"), html("Tea\n")]))
      == CommandResult {
        exit_code: 2,
        stderr: "mailnote: can't read the message: "
          + "it's a mailbox of several messages, so export it with --mailbox\n",
      }

    expect read_file("out/note.html") is none
  })
}

test "one message is exported as it's written, with or without a From line" with scenarios {
  (start, text) = each((from_line, ">From Ann\nFrom here on\n\n"), ("", "a\n\n{from_line}A: b\n"))
  with_tool(() => {
    expect run_command("- out", input: start + html(text))
      == CommandResult { stdout: "Saved note.html with 0 inline images.\n" }
    expect body_of("out") == text
  })
}

test "a damaged message is exported as far as it goes, and says so" with scenarios {
  source = multipart("related", [html("<img src=cid:a>"), png("a", "a.png", "ABCDEF")])
  with_tool(() => {
    expect run_command("- out", input: source.cut_text("EVG").0) == CommandResult {
      exit_code: 1,
      stdout: """
        Saved note.html with 1 inline image.

        The message is damaged, so the note may be incomplete:
          a message ends before its closing boundary, so its last part may be truncated
          a.png: a part's Base64, quoted-printable or uuencode is damaged

        """,
      stderr: "mailnote: the note is saved, but the message is damaged\n",
    }

    expect read_file("out/a.png") == "ABC"
  })
}

test "a folder that's in use is left alone" with scenarios {
  with_tool(() => {
    write_file("mine/note.html", "my own words")
    expect run_command("soup.eml mine") == CommandResult {
      exit_code: 3,
      stderr: "mailnote: can't save the note: \"mine\": it already exists\n",
    }

    expect read_file("mine/note.html") == "my own words"
  })
}

test "whatever fails, there's a whole note or none" with scenarios {
  with_tool(() => check_all_or_nothing("cake.eml out"))
}

test "two exports to one folder don't mix" with scenarios {
  with_tool(() => check_concurrent("soup.eml out", "cake.eml out", busy: ["it's busy"]))
}

test "--open shows the saved note, and doesn't wait for the browser" with scenarios {
  with_tool(() => {
    Exec.register("xdg-open", each(Script {}, Script { steps: [:sleep(1h)] }))
    expect run_command("cake.eml cake").exit_code == 0
    expect Exec.calls == []

    began = Clock.now()
    expect run_command("--open soup.eml soup").exit_code == 0
    expect Clock.now() - began < 5s
    expect Exec.calls is [["xdg-open", path]]
      and path.starts_with("/")
      and path.ends_with("/soup/note.html")
  })
}

test "--open says so if there's no browser, and keeps the note" with scenarios {
  with_tool(() => {
    Exec.register("xdg-open", each(Script { code: 3 }, Script { runnable: false }))
    outcome = run_command("--open soup.eml soup")
    expect outcome.exit_code == 4
    expect outcome.stderr.starts_with(
      "mailnote: the note is saved, but can't be opened: the desktop"
    )
    expect body_of("soup") == "<p>Soup</p>"
  })
}

// Exports a receipt, given the rest of its header and its body.
fn export_receipt(rest: Str) -> CommandResult {
  header = "From: Shop <shop@e.example>\nSubject: Your receipt\nMIME-Version: 1.0\n"
  write_file("mail.eml", header + rest)
  run_command("mail.eml note")
}

const receipt_top = "<title>Your receipt</title>\n"
  + heading_of(["Subject: Your receipt", "From: Shop &lt;shop@e.example&gt;"])

// This ends a header, and has a whole PNG for its body.
const pixel = """
  Content-Transfer-Encoding: base64

  iVBORw0KGgoAAAANSUhEUgAAAAEAAAABCAYAAAAfFcSJAAAADUlEQVR42mNk+M9QDwADhgGAWjR9
  awAAAABJRU5ErkJggg==
  """

// A whole GIF, in Base64.
const gif = "R0lGODlhAQABAIAAAAAAAP///yH5BAEAAAAALAAAAAABAAEAAAIBRAA7"

test "a picture with no type is shown, and isn't printed as text" with scenarios {
  source = multipart("mixed", [html(`<img src="cid:a">`), "Content-ID: <a>\n{pixel}"])
  with_tool(() => {
    expect export_receipt(source)
      == CommandResult { stdout: "Saved note.html with 1 inline image.\n" }
    expect body_of("note") == "{receipt_top}<img src=\"image.png\">"
    expect files_on_disk().get("note/image.png")
      == codec.from_base64_wrapped(pixel.cut_text("\n\n").1 else "")
  })
}

test "a picture with no type wins over a later one with its ID, and words stay text"
    with scenarios {
  source = multipart("mixed", [
    html(`<img src="cid:a">`),
    "Content-ID: <a>\nContent-Transfer-Encoding: base64\n\n/9j/4AAQSkZJRgABAQAAAQABAAD/2Q==",
    "Content-Type: image/png; name=\"later.png\"\nContent-ID: <a>\n{pixel}",
    "\nGIF89a is the format that I used.",
  ])

  with_tool(() => {
    expect export_receipt(source) == CommandResult {
      stdout: """
        Saved note.html with 1 inline image.

        Images that nothing refers to, kept as attachments:
          later.png

        """,
    }

    expect body_of("note") is some(body)
      and body.contains(`<img src="image.jpg">`)
      and body.contains("GIF89a is the format that I used.")
  })
}

test "a picture that an attached message calls plain text is saved" with scenarios {
  picture = "Content-Type: text/plain\nContent-Transfer-Encoding: base64\n\n{gif}"
  forwarded =
    "Subject: Logo\nMIME-Version: 1.0\n" + multipart("mixed", [html("<p>Our logo"), picture])
  source = multipart("mixed", [html("<p>See below."), attached(forwarded)], boundary: "outer")
  with_tool(() => {
    expect export_receipt(source) == CommandResult {
      stdout: """
        Saved note.html with 0 inline images.

        Images that nothing refers to, kept as attachments:
          image.gif

        Other attachments:
          message.eml

        """,
    }

    expect files_on_disk().get("note/image.gif") == codec.from_base64(gif)
  })
}

// Returns the end of a header, and `encoded` as the body.
fn quoted_text(content_type: Str, encoded: Str) -> Text {
  "Content-Type: {content_type}\nContent-Transfer-Encoding: quoted-printable\n\n{encoded}\n"
}

test "text in a character set that isn't known is saved, and reported" with scenarios {
  source = quoted_text("text/html; charset=x-cyr", "<p>=F0=D2=C9=D7=C5=D4")
  with_tool(() => {
    expect export_receipt(source) == CommandResult {
      exit_code: 1,
      stdout: """
        Saved note.html with 0 inline images.

        The message is damaged, so the note may be incomplete:
          the text: its character set, "x-cyr", isn't known

        """,
      stderr: "mailnote: the note is saved, but the message is damaged\n",
    }

    expect body_of("note") == "{receipt_top}<p>ðÒÉ×ÅÔ\n"
  })
}

test "a character set's name can't control the terminal" with scenarios {
  source = quoted_text("text/plain; charset=\"X\u{1b}[2J\"", "=F0")
  with_tool(() => {
    expect export_receipt(source).stdout.ends_with(", \"X\u{fffd}[2J\", isn't known\n")
  })
}

test "an unknown character set does no harm to UTF-8, or if the HTML names its own" with scenarios {
  (content_type, encoded, text) = each(
    ("text/html; charset=x-cyr", `<meta charset=3D"koi8-r"><p>=F0=D2=C9=D7=C5=D4`, "Привет"),
    ("text/plain; charset=unknown-8bit", "caf=C3=A9", "café"),
  )

  with_tool(() => {
    expect export_receipt(quoted_text(content_type, encoded))
      == CommandResult { stdout: "Saved note.html with 0 inline images.\n" }
    expect body_of("note") is some(body) and body.contains(text)
  })
}

test "a note can't tell the sender that it was opened, and its links still work" with scenarios {
  hints = `<link rel="preconnect" href="https://u123.track.example">`
    + `<LINK REL="stylesheet DNS-Prefetch" HREF="//u123.track.example/a.css">`
  shop = `<a href="https://shop.example/">Shop</a>`
  with_tool(() => {
    expect export_receipt(html("<html><head>{hints}</head><body>{shop}</body></html>\n"))
      == CommandResult { stdout: "Saved note.html with 0 inline images.\n" }
    expect read_file("note/note.html") is some(page)
      and not page.contains("track.example")
      and page.contains(shop)
  })
}

test "a reference doesn't match an ID that has a word before its brackets" with scenarios {
  picture = "Content-Type: image/png; name=\"logo.png\"\nContent-ID: (logo) x<a@b>\n{pixel}"
  with_tool(() => {
    expect export_receipt(multipart("related", [html(`<img src="cid:a@b">`), picture]))
      == CommandResult {
        stdout: """
          Saved note.html with 0 inline images.

          References to parts that the message doesn't have:
            missing-1.svg stands for "cid:a@b"

          Images that nothing refers to, kept as attachments:
            logo.png

          """,
      }
  })
}

// Returns a message of the ticket's, given its Date, its Subject and the rest.
fn from_shop(date: Str, subject: Str, rest: Str) -> Text {
  "From: Shop <shop@example.com>\nTo: ann@example.com\nDate: {date}\nSubject: {subject}\n{rest}"
}

const monday = "Mon, 4 Jan 2027 10:00:00 +0000"
const tuesday = "Tue, 5 Jan 2027 08:00:00 +0000"

const logo = with_content_id("logo", "image/png; name=logo.png", pixel)
const web_images = `<img src="https://shop.example/a.gif"><img src="https://shop.example/b.gif">`

const receipt_and_soup = mailbox_of([
  from_shop(monday, "Your receipt", multipart("related", [
    html(`<img src="cid:logo">` + web_images),
    logo,
  ])),
  from_shop(tuesday, "Leek soup", html("<p>Two leeks.</p><img src=\"cid:logo\">\n"))
    .replace("Shop <shop@", "Bob <bob@"),
])

fn export_mbox(contents: Str) -> CommandResult {
  write_file("mail.mbox", contents)
  run_command("--mailbox mail.mbox notes")
}

// Returns the files in a folder and below it, by their paths from there.
fn files_in(top: Str) -> Map<Text, List<u8>> {
  var files = Map<Text, List<u8>>()
  for path, contents in files_on_disk() {
    if path.strip_prefix("{top}/") is some(name) { files[name] = contents }
  }

  files
}

test "a mailbox becomes notes that don't share their pictures, and only once" with scenarios {
  summary = """
    Saved 2 notes from 2 messages.

    Notes with missing images:
      2027-01-05 Leek soup

    Notes with images that weren't fetched: 1

    """

  with_tool(() => {
    expect export_mbox(receipt_and_soup) == CommandResult { stdout: summary }
    expect read_file("notes/report.txt") == summary
    expect files_in("notes/2027-01-04 Your receipt").has("logo.png")
    expect files_in("notes/2027-01-05 Leek soup").keys().sorted()
      == ["missing-1.svg", "note.html", "report.txt"]

    before = files_on_disk()
    expect export_mbox(receipt_and_soup) == CommandResult {
      exit_code: 3,
      stderr: "mailnote: can't save the mailbox: \"notes\": it already exists\n",
    }

    expect files_on_disk() == before

    refused = run_command("mail.mbox note")
    expect refused.exit_code == 2 and refused.stdout == "" and refused.stderr.contains("--mailbox")
  })
}

test "a mailbox's folders are named by day and subject" with scenarios {
  gone = html("<img src=\"cid:gone\">\n")
  long = "x".repeat(108)
  contents = mailbox_of([
    from_shop(monday, "Order 1.5", gone),
    from_shop("Mon, 4 Jan 2027 23:30:00 -0800", "ORDER 1.5", gone),
    from_shop(monday, "Order 1.5-2", gone),
    from_shop("Tue, 5 Jan 2027 00:10:00 +0900", "Order 1.5", gone),
    from_shop(monday, "Re: ../a/b?", gone),
    from_shop(monday, "=?utf-8?Q?Cr=C3=A8me?=  and\n\tmore...", gone),
    from_shop(monday, "{long}. and more", gone),
    "From: Shop <shop@example.com>\nTo: ann@example.com\n{gone}",
    from_shop("soon", "", gone),
  ])

  with_tool(() => {
    expect export_mbox(contents) == CommandResult {
      stdout: """
        Saved 9 notes from 9 messages.

        Notes with missing images:
          2027-01-04 Order 1.5
          2027-01-04 ORDER 1.5-2
          2027-01-04 Order 1.5-2-2
          2027-01-05 Order 1.5
          2027-01-04 Re_ .._a_b_
          2027-01-04 Crème and more
          2027-01-04 {long}
          undated no subject
          undated no subject-2

        """,
    }
  })
}

test "an unreadable message is kept whole, and a damaged one is exported" with scenarios {
  text = html(`<img src="cid:logo"><img src="cid:gone">`)
  cut_short = from_shop(monday, "Your receipt", unclosed_multipart("related", [text, logo]))
  with_tool(() => {
    expect export_mbox(mailbox_of(["just words\n", cut_short])) == CommandResult {
      exit_code: 1,
      stdout: """
        Saved 1 note from 2 messages.

        Messages that can't be read, kept as they came:
          unreadable-1.eml

        Damaged notes:
          2027-01-04 Your receipt

        Notes with missing images:
          2027-01-04 Your receipt

        """,
      stderr: "mailnote: the mailbox is saved, but a message is damaged or can't be read\n",
    }

    expect read_file("notes/unreadable-1.eml") == "just words\n"
  })
}

test "Thunderbird's mailbox is read from standard input, with its deleted duplicates"
    with scenarios {
  text = "Hello\n\nFrom here on\n\n>From bob@example.com Mon Jan  4 09:00:00 2027\n"
    + "Subject: not a message\n"
  deleted = "X-Mozilla-Status: 0009\n" + html("<img src=\"data:image/png;base64,@\">\n")
  input = mailbox_of([
    from_shop(monday, "First", "Content-Length: 342\n\n{text}"),
    from_shop(tuesday, "Second", deleted),
    from_shop(tuesday, "Second", deleted),
  ])
    .replace(from_line, "From - Mon Jan 04 10:00:00 2027\n")
    .replace("\n", "\r\n")

  with_tool(() => {
    expect run_command("--mailbox - notes", input) == CommandResult {
      stdout: """
        Saved 3 notes from 3 messages.

        Notes with missing images:
          2027-01-05 Second
          2027-01-05 Second-2

        """,
    }

    expect body_of("notes/2027-01-04 First") is some(body)
      and body.replace("&#13;\n", "\n").ends_with(">{text.replace(">", "")}</div>")
  })
}

test "an empty file is a mailbox of no messages" with scenarios {
  with_tool(() => {
    expect export_mbox("") == CommandResult { stdout: "Saved 0 notes from 0 messages.\n" }
    expect files_in("notes").keys().sorted() == ["index.html", "report.txt"]
  })
}

test "a file that's missing or isn't a mailbox leaves no folder" with scenarios {
  with_tool(() => {
    expect export_mbox(from_shop(monday, "Your receipt", html("<p>Thanks.</p>\n")))
      == CommandResult {
        exit_code: 2,
        stderr: "mailnote: can't read the mailbox: "
          + "it isn't an mbox file, since it doesn't begin with a From line\n",
      }

    expect run_command("--mailbox lost.mbox notes") == CommandResult {
      exit_code: 2,
      stderr: "mailnote: can't read the mailbox: \"lost.mbox\": no such file or folder\n",
    }

    expect files_in("notes").is_empty()
  })
}

test "--open shows a mailbox's index, and says so if it can't" with scenarios {
  (code, exit_code) = each((0, 0), (3, 4))
  with_tool(() => {
    Exec.register("xdg-open", Script { code })
    expect run_command("--mailbox --open - notes", input: receipt_and_soup).exit_code == exit_code
    expect Exec.calls is [["xdg-open", path]] and path.ends_with("/notes/index.html")
  })
}

fn with_id(id: Str, date: Str, subject: Str, rest: Str) -> Text {
  from_shop(date, subject, "Message-ID: {id}\n{rest}")
}

const paid = multipart("related", [html(`<p>Total 12.50 <img src="cid:logo">`), logo])
const first_receipt = with_id("<r1@example.com>", monday, "Your receipt", paid)
const leek_soup = with_id("<s1@example.com>", tuesday, "Leek soup", html("<p>Two leeks\n"))

test "a message that was delivered three times gets one folder and one row" with scenarios {
  summary = """
    Saved 2 notes from 4 messages.

    Duplicates that were skipped:
      message 3 is a copy of 2027-01-04 Your receipt
      message 4 is a copy of 2027-01-04 Your receipt

    """

  with_tool(() => {
    expect export_mbox(mailbox_of([first_receipt, leek_soup, first_receipt, first_receipt]))
      == CommandResult { stdout: summary }
    expect read_file("notes/report.txt") == summary
    expect Set.of(files_in("notes").keys().map(path => copy path.cut('/').0)) == Set.of<Text>([
      "2027-01-04 Your receipt",
      "2027-01-05 Leek soup",
      "index.html",
      "report.txt",
    ])
    expect read_file("notes/index.html") is some(page) and page.count("<tr><td>") == 2
  })
}

test "copies may have come by different servers" with scenarios {
  input = from_line
    + "Received: by mx1.example.com; Mon, 4 Jan 2027 10:00:05 +0000\nX-Mozilla-Status: 0001\n"
    + first_receipt
    + "\nFrom - Wed Jan 06 08:30:00 2027\nX-Mozilla-Status: 0000\nDelivered-To: me@example.com\n"
    + "Received: by mx2.example.com; Wed, 6 Jan 2027 08:30:00 +0000\n"
    + first_receipt.replace("Message-ID: <r1@example.com>", "Message-Id:\n <r1@example.com> ")

  with_tool(() => {
    expect run_command("--mailbox - notes", input) == CommandResult {
      stdout: """
        Saved 1 note from 2 messages.

        Duplicates that were skipped:
          message 2 is a copy of 2027-01-04 Your receipt

        """,
    }
  })
}

test "a copy uses up no name, and its note is listed and counted once" with scenarios {
  gone = html(`<img src="cid:gone"><img src="https://example.com/opened.gif">` + "\n")
  second = with_id("<r2@example.com>", monday, "Your receipt", gone)
  with_tool(() => {
    expect export_mbox(mailbox_of([first_receipt, first_receipt, second, second, first_receipt]))
      == CommandResult {
        stdout: """
          Saved 2 notes from 5 messages.

          Notes with missing images:
            2027-01-04 Your receipt-2

          Duplicates that were skipped:
            message 2 is a copy of 2027-01-04 Your receipt
            message 4 is a copy of 2027-01-04 Your receipt-2
            message 5 is a copy of 2027-01-04 Your receipt

          Notes with images that weren't fetched: 1

          """,
      }
  })
}

test "messages with no ID, an empty one or one in another case aren't copies" with scenarios {
  total = html("<p>Total 12.50\n")
  unnamed = List.filled(2, from_shop(monday, "Your receipt", total))
  named = ["", "", "<r1@example.com>", "<R1@example.com>"].map(
    id => with_id(id, monday, "Your receipt", total)
  )
  with_tool(() => {
    expect export_mbox(mailbox_of(unnamed + named))
      == CommandResult { stdout: "Saved 6 notes from 6 messages.\n" }
  })
}

test "a copy counts toward an unreadable message's place, which is never a copy" with scenarios {
  with_tool(() => {
    expect export_mbox(mailbox_of([leek_soup, leek_soup, "just words\n", "just words\n"]))
      == CommandResult {
        exit_code: 1,
        stdout: """
          Saved 1 note from 4 messages.

          Messages that can't be read, kept as they came:
            unreadable-3.eml
            unreadable-4.eml

          Duplicates that were skipped:
            message 2 is a copy of 2027-01-05 Leek soup

          """,
        stderr: "mailnote: the mailbox is saved, but a message is damaged or can't be read\n",
      }
  })
}

test "a damaged message's copy is skipped too" with scenarios {
  unclosed = unclosed_multipart("mixed", [html("<p>Total")])
  damaged = with_id("<d1@example.com>", monday, "Your receipt", unclosed)
  with_tool(() => {
    expect export_mbox(mailbox_of([damaged, damaged])) == CommandResult {
      exit_code: 1,
      stdout: """
        Saved 1 note from 2 messages.

        Damaged notes:
          2027-01-04 Your receipt

        Duplicates that were skipped:
          message 2 is a copy of 2027-01-04 Your receipt

        """,
      stderr: "mailnote: the mailbox is saved, but a message is damaged or can't be read\n",
    }
  })
}

test "a different message with the same ID isn't lost, and has copies of its own" with scenarios {
  other = first_receipt.replace("12.50", "3.00")
  with_tool(() => {
    expect export_mbox(mailbox_of([first_receipt, other, other, first_receipt])) == CommandResult {
      stdout: """
        Saved 2 notes from 4 messages.

        Duplicates that were skipped:
          message 3 is a copy of 2027-01-04 Your receipt-2
          message 4 is a copy of 2027-01-04 Your receipt

        """,
    }

    expect body_of("notes/2027-01-04 Your receipt-2") is some(body) and body.contains("Total 3.00")
  })
}

test "the note is made from the first copy" with scenarios {
  with_tool(() => {
    _ = export_mbox(mailbox_of([leek_soup, leek_soup.replace("\n", "\r\n")]))
    expect body_of("notes/2027-01-05 Leek soup") is some(body) and body.ends_with("Two leeks\n")
    expect read_file("notes/2027-01-05 Leek soup-2/note.html") is none
  })
}

table Mail  | source: Text {
  receipt   | "Subject: Soup\n" + multipart("related", [html("<img src=cid:a>"), png("a", "a", "A")])
  namesake  | "Subject: SOUP\n" + multipart("related", [html("<img src=cid:a>"), png("a", "a", "B")])
  borrower  | "Subject: Soup\n" + html("<img src=cid:a><img src='../undated Soup/a.png'>\n")
  climber   | "Subject: /../../index.html\nDate: 4 Jan 2027 10:00 +0000\n" + png("a", "..", "C") + "\n"
  quoting   | "A: b\n\n{from_line}>From Ann\n\n"
  cut_short | unclosed_multipart("mixed", ["\nSoup"])
  costly    | "A: {"b".repeat(20_000)}\n\n{"begin 6\n".repeat(200)}"
  nested    | mailbox_of(["A: b\n", "C: d\n"])
  words     | "just words\n>From Ann\n"
  empty     | ""
}

type Mails = List<Mail> where it.size <= 5

test "each message is saved once, just as it would be alone, and nothing else is" (mails: Mails)
    with scenarios {
  var contents = List<u8>()
  for mail in mails {
    library.write(library.Message { bytes: mail.source.bytes }, edit contents)
  }

  with_tool(() => {
    outside = files_on_disk().size
    outcome = run_command("--mailbox - notes", input: contents)
    var left = files_in("notes"), exit_code: u8 = 0
    expect files_on_disk().size == outside + left.size
    expect left.swap_remove("report.txt") == outcome.stdout.bytes
    links = (left.swap_remove("index.html") else panic("no index")).utf8_lossy()

    for at, mail in mails {
      alone = run_command("- alone-{at}", input: mail.source)
      if alone.exit_code != 0 { exit_code = 1 }
      if alone.exit_code == 2 {
        name = "unreadable-{at + 1}.eml"
        expect left.swap_remove(name) == mail.source.bytes
        expect outcome.stdout.count("\n  {name}\n") == 1
        expect links.count("href=\"./{name}\"") == 1
        continue
      }

      // Any folder that's left and has these files will do, since duplicates are alike.
      files = files_in("alone-{at}")
      place = left.keys()
          .map(path => copy path.cut('/').0)
          .first_where(name => files_in("notes/{name}") == files)
        else panic("no such note")
      left.retain((path, _) => not path.starts_with("{place}/"))
      expect links.count("href=\"./{place.percent_encode()}/note.html\"") == 1
    }

    expect left.is_empty() and links.count("href=") == mails.size
    expect outcome.exit_code == exit_code
  })
}

// No two of these say the same, but they all have one subject.
table Content | source: Text {
  soup        | html("Soup\n")
  tea         | html("Tea\n")
  unreadable  | Mail.costly.source
}

table Id  | field: Str {
  missing | ""
  empty   | "Message-ID: \n"
  small   | "Message-ID: <a@b>\n"
  capital | "Message-ID: <A@b>\n"
}

type Deliveries = List<(Id, Content)> where it.size <= 12

test "duplicates match a model of the ticket" (deliveries: Deliveries) with scenarios {
  var sources = List<Text>(), notes = List<(Id, Content, Text)>(), kept = "", skipped = ""
  var expected: Set<Text> = Set.of<Text>(["index.html", "report.txt"])
  for at, (id, content) in deliveries {
    sources.push("Received: by mx{"0".repeat(at)}\n{id.field}Subject: Lunch\n{content.source}")
    original = notes.first_where(made => made.0 == id and made.1 == content).map(made => made.2)
    if content == :unreadable {
      kept.add("  unreadable-{at + 1}.eml\n")
      expected.add("unreadable-{at + 1}.eml")
    } else if id is :small | :capital and original is some(name) {
      skipped.add("  message {at + 1} is a copy of {name}\n")
    } else {
      name = if notes.is_empty() { "undated Lunch" } else { "undated Lunch-{notes.size + 1}" }
      notes.push((id, content, name))
      expected.extend(["{name}/note.html", "{name}/report.txt"])
    }
  }

  var summary = "Saved {notes.size.with_noun("note")} from {sources.size.with_noun("message")}.\n"
  if kept != "" {
    summary.add("\nMessages that can't be read, kept as they came:\n{kept}")
  }

  if skipped != "" { summary.add("\nDuplicates that were skipped:\n{skipped}") }

  with_tool(() => {
    outcome = export_mbox(mailbox_of(sources))
    expect outcome.stdout == summary and outcome.exit_code == if kept == "" { 0 } else { 1 }
    expect Set.of(files_in("notes").keys()) == expected
    expect read_file("notes/index.html") is some(page) and page.count("<tr><td>") == notes.size
    for (_, content, name) in notes {
      text = content.source.cut_text("\n\n").1 else panic("no body")
      expect body_of("notes/{name}") is some(body) and body.ends_with(text)
    }
  })
}

test "whatever fails, there's a whole mailbox or none" with scenarios {
  set_time_limit(120s)
  with_tool(() => {
    write_file("mail.mbox", receipt_and_soup)
    check_all_or_nothing("--mailbox mail.mbox notes")
  })
}

test "two mailboxes that are exported to one folder don't mix" with scenarios {
  with_tool(() => {
    write_file("soup.mbox", mailbox_of([html("Soup\n")]))
    write_file("tea.mbox", mailbox_of(["Subject: Tea\n"]))
    check_concurrent("--mailbox soup.mbox out", "--mailbox tea.mbox out", busy: ["it's busy"])
  })
}

test "a message follows Mailman's From line, and others like it" with scenarios {
  lines: List<Text> = [
    "\u{feff}From ann at example.com  Tue Jan  5 10:00:00 2027",
    "From ann at example.com  Tue Jan  5 10:00:00 2027",
    "From ann@example.com Tue Jan  5 10:00:00 27",
    "From ann@example.com Tue Jan  5 10:00:00 +01:00 2027",
    "From ann Tue Jan  5 10:00:00 2027 remote from x",
    "From Ann Lee <ann@example.com> Tue Jan  5 10:00:00 2027",
  ]

  prose = "From 10:00 on 4 January 2027 we're closed\nPhone: 123\n\n"
    + "From what I saw on Mon Jan  4 10:00:00 2027\nit was fine.\n"
  contents = lines.map(line => "{line}\nSubject: One\n{multipart("mixed", [html("<p>One")])}\n")
  with_tool(() => {
    expect export_mbox(contents.join("") + "\u{feff}{from_line}Subject: Seven\n\n{prose}\n")
      == CommandResult { stdout: "Saved 7 notes from 7 messages.\n" }
  })
}

test "a mailbox with such a From line isn't taken for one message" with scenarios {
  input = each("", "\u{feff}")
    + mailbox_of(["Subject: One\n" + multipart("mixed", [html("<p>One")])])
    + "From ann at example.com  Tue Jan  5 10:00:00 2027\nSubject: Two\n\nTwo leeks\n"
  with_tool(() => {
    refused = run_command("- note", input)
    expect refused.exit_code == 2 and refused.stdout == "" and refused.stderr.contains("--mailbox")
  })
}

test "what follows the closing boundary ends the note, and tells it from a copy" with scenarios {
  soup = "Message-ID: <1@example.com>\nSubject: Soup\n" + multipart("mixed", [html("<p>Soup")])
  missed = "\nFrom ann@example.com\nSubject: Two\n\nTwo leeks\n"
  with_tool(() => {
    expect export_mbox(mailbox_of([soup + missed, soup + "One onion\n", soup, soup + " \n\n"]))
      == CommandResult {
        stdout: """
          Saved 3 notes from 4 messages.

          Duplicates that were skipped:
            message 4 is a copy of undated Soup-3

          """,
      }

    expect body_of("notes/undated Soup") is some(first) and first.ends_with(">{missed}</div>")
    expect body_of("notes/undated Soup-2") is some(second) and second.ends_with("One onion\n</div>")
    expect body_of("notes/undated Soup-3") is some(third) and third.ends_with("<p>Soup")
  })
}

// The ways that a message can end. BOUNDARY stands for one that no other message has, since a
// repeated one is reported as damage.
table Ending | source: Text {
  text       | "\nSoup\n"
  markup     | html("<html><p>Soup</html>\n")
  parts      | multipart("mixed", ["\nSoup"], "BOUNDARY")
  nested     | multipart("mixed", [multipart("alternative", [html("<script>")])], "BOUNDARY")
  no_parts   | multipart("mixed", [], "BOUNDARY")
  attached   | attached(multipart("mixed", [html("Soup")], "BOUNDARY"))
  uuencoded  | "Content-Transfer-Encoding: x-uuencode\n\nbegin 644 a\n#04)#\n`\nend\n"
  base64     | "Content-Transfer-Encoding: base64\n\nQUJD\n"
}

table Separator | line: Str                                       | is_known: Bool {
  usual         | "From ann@example.com Mon Jan  4 10:00:00 2027" | true
  mailman       | "From ann at example.com  Tue Jan  5 10:00:00 2027" | true
  marked        | "\u{feff}From - Mon Jan 04 2027 10:00:00"       | true
  dateless      | "From ann@example.com"                          | false
  foreign       | "From ann Di 5. Jan 10:00:00 2027"              | false
  slashed       | "From ann 5/1/2027"                             | false
}

type Sequence = List<(Separator, Ending)> where it.size <= 5

test "whatever parts two messages, neither vanishes without a warning" (
  first: Ending,
  rest: Sequence,
  has_cr: Bool,
) with scenarios {
  messages = [(Separator.usual, first)] + rest
  var contents = "", found = first, is_in_script = false, is_unreadable = false
  var has_second_begin = false  // which is damage in a uuencoded body
  for at, (separator, ending) in messages {
    contents.add("{separator.line}\nSubject: Dish {at}\n")
    contents.add(ending.source.replace("BOUNDARY", "b{at}x") + "\n")

    // A message that's missed is read as the end of the last that was found. Only Base64 can't
    // keep it, or a script that's open in HTML and has a tag in it.
    if separator.is_known {
      found = ending
      is_in_script = false
    } else {
      if found == :base64 or is_in_script and ending.source.has('<') { is_unreadable = true }
      if found == :markup and ending == :nested { is_in_script = true }
      if found == :uuencoded and ending == :uuencoded { has_second_begin = true }
    }
  }

  with_tool(() => {
    outcome = export_mbox(if has_cr { contents.replace("\n", "\r\n") } else { contents })
    expect outcome.stdout.starts_with("Saved {messages.count(pair => pair.0.is_known)} note")

    saved = files_in("notes").values()
    var is_lost = false
    for at in 0..messages.size {
      if not saved.any(bytes => bytes.contains("Subject: Dish {at}")) { is_lost = true }
    }

    expect outcome.exit_code == if is_lost or has_second_begin { 1 } else { 0 }
    expect is_lost == is_unreadable
  })
}

test "a script that closes itself doesn't leave the note blank" with scenarios {
  markup = `<html><head><script src="x"/><title/><style/></head><body><textarea/>`
    + `<iframe src="https://example.com/v"/><p>Two leeks <img src="cid:a"></body></html>`
  leek = "Content-Type: image/png; name=leek.png\nContent-ID: <a>\n{pixel}"
  with_tool(() => {
    expect run_command("- note", "Subject: Soup\n" + multipart("related", [html(markup), leek]))
      == CommandResult {
        stdout: """
          Saved note.html with 1 inline image.

          Images from outside the message, which weren't fetched:
            missing-1.svg stands for "https://example.com/v"

          """,
      }

    expect body_of("note")
      == "<title>Soup</title>\n<script src=\"x\"/></script><title/></title><style/></style></head>"
        + "<body>{heading_of(["Subject: Soup"])}<textarea/></textarea>"
        + `<iframe src="missing-1.svg"/></iframe><p>Two leeks <img src="leek.png"></body></html>`
  })
}

test "text that only looks like a uuencoded file stays in the note" with scenarios {
  text = "begin 0700 Monday\nLUNCH 12:00-12:30\nend\n"
  with_tool(() => {
    expect run_command("- note", "Subject: My shift\n\n{text}") == CommandResult {
      stdout: "Saved note.html with 0 inline images.\n\nOther attachments:\n  Monday\n",
    }

    expect body_of("note") is some(body) and body.contains(">{text}</div>")
  })
}

fn with_content_id(id: Str, content_type: Str, rest: Str) -> Text {
  "Content-Type: {content_type}\nContent-ID: <{id}>\n{rest}"
}

const menu = with_content_id("a", "application/pdf; name=menu.pdf", "\n%PDF-1.4")

test "a picture that names a PDF, a web page or a deleted file is reported" with scenarios {
  source = multipart("related", [
    html(["gone", "a", "b", "c", "d"].map(id => "<img src=cid:{id}>").join("") + "<a href=cid:a>"),
    menu,
    with_content_id("b", "image/png; name=bowl.png", "\n <HTML>404</HTML>"),
    with_content_id("b", "image/png; name=later.png", pixel),
    with_content_id("c", `text/x-moz-deleted; name="Deleted: pot.png"`, "\nYou deleted it."),
    with_content_id("d", "image/png; name=leek.png", pixel),
  ])

  with_tool(() => {
    expect run_command("- note", input: source) == CommandResult {
      stdout: """
        Saved note.html with 1 inline image.

        References to parts that the message doesn't have:
          missing-1.svg stands for "cid:gone"

        References to parts that aren't pictures:
          missing-2.svg stands for "cid:a"
          missing-3.svg stands for "cid:b"
          missing-4.svg stands for "cid:c"

        Images that nothing refers to, kept as attachments:
          later.png

        Other attachments:
          menu.pdf
          bowl.png
          Deleted_ pot.png

        """,
    }

    placeholders = [1, 2, 3, 4].map(number => "<img src=\"missing-{number}.svg\">").join("")
    expect body_of("note") is some(body)
      and body.starts_with(placeholders + `<img src="leek.png"><a href="menu.pdf">`)
  })
}

test "a note lacks an image if its background is a PDF, but not if it links to one" with scenarios {
  links = `<a href="cid:a">Menu</a><object data="cid:a"></object><iframe src="cid:a"></iframe>`
  contents = mailbox_of([
    "Subject: Background\n" + multipart("related", [html(`<body background="cid:a">Soup`), menu]),
    "Subject: Link\n" + multipart("related", [html(links), menu]),
  ])

  with_tool(() => {
    expect export_mbox(contents) == CommandResult {
      stdout: "Saved 2 notes from 2 messages.\n\nNotes with missing images:\n  undated Background\n",
    }

    expect body_of("notes/undated Link") is some(body)
      and body.contains(links.replace("cid:a", "menu.pdf"))
  })
}

test "each kind of image that's missing has its own heading in the report" with scenarios {
  markup = """
    <img src="data:image/gif;base64,{gif}"><img src="data:image/png;base64,@">
    <img src="https://example.com/a.gif">
    <table background="cid:gone"></table><img src="cid:gone"><img src="cid:gone">
    """

  with_tool(() => {
    expect run_command("- note", "Subject: Soup\n" + html(markup)) == CommandResult {
      stdout: """
        Saved note.html with 1 inline image.

        References to parts that the message doesn't have:
          missing-3.svg stands for "cid:gone"
          missing-4.svg stands for "cid:gone"

        Images from outside the message, which weren't fetched:
          missing-2.svg stands for "https://example.com/a.gif"

        Images that are written out in the HTML, but can't be decoded:
          missing-1.svg stands for "data:image/png;base64,@"

        """,
    }
  })
}

test "references name their parts from CSS, a srcset or a link, but not a comment" with scenarios {
  markup = """
    <img src="CID:a%40b"><p style="background:url(cid:c)"><img srcset="cid:d 2x"><img src="cid:A@b">
    <!-- <img src="cid:e"> --><a href="cid:f">Large</a><img src="cid:g">
    """

  source = multipart("related", [
    html(markup),
    with_content_id("a@b", `image/png; name="a.png"`, pixel),
    with_content_id("c", `image/png; name="c.png"`, pixel),
    with_content_id("d", `image/png; name="d.png"`, pixel),
    with_content_id("e", `image/png; name="e.png"`, pixel),
    with_content_id("f", `image/png; name="f.png"`, pixel),
    with_content_id("g", "application/zip; name=g.zip", "\nPK"),
  ])

  with_tool(() => {
    expect run_command("- note", input: source) == CommandResult {
      stdout: """
        Saved note.html with 3 inline images.

        References to parts that the message doesn't have:
          missing-1.svg stands for "cid:A@b"

        Images that nothing refers to, kept as attachments:
          e.png

        Other attachments:
          f.png
          g.zip

        """,
    }

    expect body_of("note") is some(body) and body.starts_with("""
      <img src="a.png"><p style="background:url(c.png)"><img srcset="d.png 2x"><img src="missing-1.svg">
      <!-- &lt;img src="cid:e"> --><a href="f.png">Large</a><img src="g.zip">
      """)
  })
}

test "a file's name is changed if it's taken, hidden or unsafe" with scenarios {
  pictures = ["logo.png", "LOGO.PNG", ".hidden.png", "run.exe"].map(
    name => "Content-Type: image/png; name=\"{name}\"\n{pixel}"
  )
  documents = [
    "note.html",
    ".receipt",
    "Invoice 01/2027.pdf",
    "=?utf-8?Q?Invoice=0A2027.pdf?=",
  ].map(name => "Content-Type: application/pdf; name=\"{name}\"\n\n%PDF-1.4")
  source = multipart("mixed", [html("<p>Soup")] + pictures + documents)
  with_tool(() => {
    expect run_command("- note", input: source) == CommandResult {
      stdout: """
        Saved note.html with 0 inline images.

        Images that nothing refers to, kept as attachments:
          logo.png
          LOGO-2.PNG
          hidden.png
          run.exe.png

        Other attachments:
          note-2.html
          unnamed.receipt
          2027.pdf
          attachment

        """,
    }
  })
}

test "a picture that names an attached message's PDF is reported as missing" with scenarios {
  forwarded = "Subject: Menu\n" + multipart(
    "mixed",
    [
      menu,
      with_content_id("a", `image/png; name="later.png"`, pixel),
      with_content_id("b", `image/png; name="leek.png"`, pixel),
    ],
    boundary: "inner",
  )

  source = multipart("mixed", [html(`<img src="cid:a"><img src="cid:b">`), attached(forwarded)])

  with_tool(() => {
    expect run_command("- note", input: source) == CommandResult {
      stdout: """
        Saved note.html with 1 inline image.

        References to parts that the message doesn't have:
          missing-1.svg stands for "cid:a"

        Images that nothing refers to, kept as attachments:
          later.png

        Other attachments:
          message.eml

        """,
    }
  })
}

test "a copy may differ in line endings or HTML's last </div>, but not in a space after a comma"
    with scenarios {
  header = "Message-ID: <1@example.com>\nSubject: Soup\nTo: ann@example.com,bob@example.com\n"
  recipe = "{header}\nTwo leeks\nOne onion\n"
  contents = mailbox_of([
    recipe,
    "{recipe}\n\n".replace("\n", "\r\n"),
    recipe.replace("onion", "onion</div>"),
    header + html("<div>Two leeks</div>\n"),
    header + html("<div>Two leeks\n"),
    recipe.replace(",", ", "),
  ])

  with_tool(() => {
    expect export_mbox(contents) == CommandResult {
      stdout: """
        Saved 4 notes from 6 messages.

        Duplicates that were skipped:
          message 2 is a copy of undated Soup
          message 5 is a copy of undated Soup-3

        """,
    }
  })
}

test "a short line is damage in a uuencoded block that uses backquotes" with scenarios {
  whole = "begin 644 dot.gif\nJ1TE&.#EA`0`!`(```````/___R'Y!`$`````+``````!``$```(!1``[\n`\nend\n"
  cut_short = "begin 644 cut.bin\nM04)#`04)#\n`\nend\n"
  with_tool(() => {
    expect run_command("- note", "Subject: Soup\n\nHere they are.\n{whole}{cut_short}")
      == CommandResult {
        exit_code: 1,
        stdout: """
          Saved note.html with 0 inline images.

          The message is damaged, so the note may be incomplete:
            cut.bin: a part's Base64, quoted-printable or uuencode is damaged

          Images that nothing refers to, kept as attachments:
            dot.gif

          Other attachments:
            cut.bin

          """,
        stderr: "mailnote: the note is saved, but the message is damaged\n",
      }

    expect body_of("note") is some(body)
      and body.contains(cut_short)
      and not body.contains("begin 644 dot.gif")
  })
}

test "a note is damaged if its open script swallows a message that was missed" with scenarios {
  missed = "From ann@example.com\nSubject: Two\n\n<p>Two leeks\n"
  contents =
    mailbox_of(["Subject: Soup\n" + html("<p>Soup<script>\n\n{missed}"), "Subject: Tea\n\nTea\n"])
  with_tool(() => {
    expect export_mbox(contents) == CommandResult {
      exit_code: 1,
      stdout: "Saved 2 notes from 2 messages.\n\nDamaged notes:\n  undated Soup\n",
      stderr: "mailnote: the mailbox is saved, but a message is damaged or can't be read\n",
    }
  })
}
