// Tests what exporting a mailbox gives, by running the real main.
import exec { Script }
import extra/mbox as library
import server/scenarios {
  CommandResult, check_all_or_nothing, check_concurrent, read_file, run_command, write_file,
}
import ./main { body_of, export_mbox, files_in, files_on_disk, with_tool }
import ./samples {
  attached, costly_message, from_line, from_shop, html, logo, mailbox_of, menu, monday, multipart,
  png, tuesday, unclosed_multipart,
}

const web_images = `<img src="https://shop.example/a.gif"><img src="https://shop.example/b.gif">`

const receipt_and_soup = mailbox_of([
  from_shop(monday, "Your receipt", multipart("related", [
    html(`<img src="cid:logo">` + web_images),
    logo,
  ])),
  from_shop(tuesday, "Leek soup", html("<p>Two leeks.</p><img src=\"cid:logo\">\n"))
    .replace("Shop <shop@", "Bob <bob@"),
])

// Notes and the report

test "a mailbox becomes notes that don't share their pictures, and only once" with scenarios {
  summary = """
    Saved 2 notes from 2 messages.

    Notes with missing images:
      2027-01-05 Leek soup

    Notes with images that weren't fetched: 1

    """

  with_tool(() => {
    expect export_mbox(receipt_and_soup) == CommandResult { stdout: summary }
    expect read_file("notes/report.txt") == summary
    expect files_in("notes/2027-01-04 Your receipt").has("logo.png")
    expect files_in("notes/2027-01-05 Leek soup").keys().sorted()
      == ["missing-1.svg", "note.html", "report.txt"]

    before = files_on_disk()
    expect export_mbox(receipt_and_soup) == CommandResult {
      exit_code: 3,
      stderr: "mailnote: can't save the mailbox: \"notes\": it already exists\n",
    }

    expect files_on_disk() == before

    refused = run_command("mail.mbox note")
    expect refused.exit_code == 2 and refused.stdout == "" and refused.stderr.contains("--mailbox")
  })
}

test "a mailbox's folders are named by day and subject" with scenarios {
  gone = html("<img src=\"cid:gone\">\n")
  long = "x".repeat(108)
  contents = mailbox_of([
    from_shop(monday, "Order 1.5", gone),
    from_shop("Mon, 4 Jan 2027 23:30:00 -0800", "ORDER 1.5", gone),
    from_shop(monday, "Order 1.5-2", gone),
    from_shop("Tue, 5 Jan 2027 00:10:00 +0900", "Order 1.5", gone),
    from_shop(monday, "Re: ../a/b?", gone),
    from_shop(monday, "=?utf-8?Q?Cr=C3=A8me?=  and\n\tmore...", gone),
    from_shop(monday, "{long}. and more", gone),
    "From: Shop <shop@example.com>\nTo: ann@example.com\n{gone}",
    from_shop("soon", "", gone),
  ])

  with_tool(() => {
    expect export_mbox(contents) == CommandResult {
      stdout: """
        Saved 9 notes from 9 messages.

        Notes with missing images:
          2027-01-04 Order 1.5
          2027-01-04 ORDER 1.5-2
          2027-01-04 Order 1.5-2-2
          2027-01-05 Order 1.5
          2027-01-04 Re_ .._a_b_
          2027-01-04 Crème and more
          2027-01-04 {long}
          undated no subject
          undated no subject-2

        """,
    }
  })
}

test "an unreadable message is kept whole, and a damaged one is exported" with scenarios {
  text = html(`<img src="cid:logo"><img src="cid:gone">`)
  cut_short = from_shop(monday, "Your receipt", unclosed_multipart("related", [text, logo]))
  with_tool(() => {
    expect export_mbox(mailbox_of(["just words\n", cut_short])) == CommandResult {
      exit_code: 1,
      stdout: """
        Saved 1 note from 2 messages.

        Messages that can't be read, kept as they came:
          unreadable-1.eml

        Damaged notes:
          2027-01-04 Your receipt

        Notes with missing images:
          2027-01-04 Your receipt

        """,
      stderr: "mailnote: the mailbox is saved, but a message is damaged or can't be read\n",
    }

    expect read_file("notes/unreadable-1.eml") == "just words\n"
  })
}

test "a note lacks an image if its background is a PDF, but not if it links to one" with scenarios {
  links = `<a href="cid:a">Menu</a><object data="cid:a"></object><iframe src="cid:a"></iframe>`
  contents = mailbox_of([
    "Subject: Background\n" + multipart("related", [html(`<body background="cid:a">Soup`), menu]),
    "Subject: Link\n" + multipart("related", [html(links), menu]),
  ])

  with_tool(() => {
    expect export_mbox(contents) == CommandResult {
      stdout: "Saved 2 notes from 2 messages.\n\nNotes with missing images:\n  undated Background\n",
    }

    expect body_of("notes/undated Link") is some(body)
      and body.contains(links.replace("cid:a", "menu.pdf"))
  })
}

table Mail  | source: Text {
  receipt   | "Subject: Soup\n" + multipart("related", [html("<img src=cid:a>"), png("a", "a", "A")])
  namesake  | "Subject: SOUP\n" + multipart("related", [html("<img src=cid:a>"), png("a", "a", "B")])
  borrower  | "Subject: Soup\n" + html("<img src=cid:a><img src='../undated Soup/a.png'>\n")
  climber   | "Subject: /../../index.html\nDate: 4 Jan 2027 10:00 +0000\n" + png("a", "..", "C") + "\n"
  quoting   | "A: b\n\n{from_line}>From Ann\n\n"
  cut_short | unclosed_multipart("mixed", ["\nSoup"])
  costly    | costly_message
  nested    | mailbox_of(["A: b\n", "C: d\n"])
  words     | "just words\n>From Ann\n"
  empty     | ""
}

type Mails = List<Mail> where it.size <= 5

test "each message is saved once, just as it would be alone, and nothing else is" (mails: Mails)
    with scenarios {
  var contents = List<u8>()
  for mail in mails {
    library.write(library.Message { bytes: mail.source.bytes }, edit contents)
  }

  with_tool(() => {
    outside = files_on_disk().size
    outcome = run_command("--mailbox - notes", input: contents)
    var left = files_in("notes"), exit_code: u8 = 0
    expect files_on_disk().size == outside + left.size
    expect left.swap_remove("report.txt") == outcome.stdout.bytes
    links = (left.swap_remove("index.html") else panic("no index")).utf8_lossy()

    for at, mail in mails {
      alone = run_command("- alone-{at}", input: mail.source)
      if alone.exit_code != 0 { exit_code = 1 }
      if alone.exit_code == 2 {
        name = "unreadable-{at + 1}.eml"
        expect left.swap_remove(name) == mail.source.bytes
        expect outcome.stdout.count("\n  {name}\n") == 1
        expect links.count("href=\"./{name}\"") == 1
        continue
      }

      // Any folder that's left and has these files will do, since duplicates are alike.
      files = files_in("alone-{at}")
      place = left.keys()
          .map(path => copy path.cut('/').0)
          .first_where(name => files_in("notes/{name}") == files)
        else panic("no such note")
      left.retain((path, _) => not path.starts_with("{place}/"))
      expect links.count("href=\"./{place.percent_encode()}/note.html\"") == 1
    }

    expect left.is_empty() and links.count("href=") == mails.size
    expect outcome.exit_code == exit_code
  })
}

// Finding the messages

test "an empty file is a mailbox of no messages" with scenarios {
  with_tool(() => {
    expect export_mbox("") == CommandResult { stdout: "Saved 0 notes from 0 messages.\n" }
    expect files_in("notes").keys().sorted() == ["index.html", "report.txt"]
  })
}

test "a file that's missing or isn't a mailbox leaves no folder" with scenarios {
  with_tool(() => {
    expect export_mbox(from_shop(monday, "Your receipt", html("<p>Thanks.</p>\n")))
      == CommandResult {
        exit_code: 2,
        stderr: "mailnote: can't read the mailbox: "
          + "it isn't an mbox file, since it doesn't begin with a From line\n",
      }

    expect run_command("--mailbox lost.mbox notes") == CommandResult {
      exit_code: 2,
      stderr: "mailnote: can't read the mailbox: \"lost.mbox\": no such file or folder\n",
    }

    expect files_in("notes").is_empty()
  })
}

test "Thunderbird's mailbox is read from standard input, with its deleted duplicates"
    with scenarios {
  text = "Hello\n\nFrom here on\n\n>From bob@example.com Mon Jan  4 09:00:00 2027\n"
    + "Subject: not a message\n"
  deleted = "X-Mozilla-Status: 0009\n" + html("<img src=\"data:image/png;base64,@\">\n")
  input = mailbox_of([
    from_shop(monday, "First", "Content-Length: 342\n\n{text}"),
    from_shop(tuesday, "Second", deleted),
    from_shop(tuesday, "Second", deleted),
  ])
    .replace(from_line, "From - Mon Jan 04 10:00:00 2027\n")
    .replace("\n", "\r\n")

  with_tool(() => {
    expect run_command("--mailbox - notes", input) == CommandResult {
      stdout: """
        Saved 3 notes from 3 messages.

        Notes with missing images:
          2027-01-05 Second
          2027-01-05 Second-2

        """,
    }

    expect body_of("notes/2027-01-04 First") is some(body)
      and body.replace("&#13;\n", "\n").ends_with(">{text.replace(">", "")}</div>")
  })
}

test "a message follows Mailman's From line, and others like it" with scenarios {
  lines: List<Text> = [
    "\u{feff}From ann at example.com  Tue Jan  5 10:00:00 2027",
    "From ann at example.com  Tue Jan  5 10:00:00 2027",
    "From ann@example.com Tue Jan  5 10:00:00 27",
    "From ann@example.com Tue Jan  5 10:00:00 +01:00 2027",
    "From ann Tue Jan  5 10:00:00 2027 remote from x",
    "From Ann Lee <ann@example.com> Tue Jan  5 10:00:00 2027",
  ]

  prose = "From 10:00 on 4 January 2027 we're closed\nPhone: 123\n\n"
    + "From what I saw on Mon Jan  4 10:00:00 2027\nit was fine.\n"
  contents = lines.map(line => "{line}\nSubject: One\n{multipart("mixed", [html("<p>One")])}\n")
  with_tool(() => {
    expect export_mbox(contents.join("") + "\u{feff}{from_line}Subject: Seven\n\n{prose}\n")
      == CommandResult { stdout: "Saved 7 notes from 7 messages.\n" }
  })
}

test "a note is damaged if its open script swallows a message that was missed" with scenarios {
  missed = "From ann@example.com\nSubject: Two\n\n<p>Two leeks\n"
  contents =
    mailbox_of(["Subject: Soup\n" + html("<p>Soup<script>\n\n{missed}"), "Subject: Tea\n\nTea\n"])
  with_tool(() => {
    expect export_mbox(contents) == CommandResult {
      exit_code: 1,
      stdout: "Saved 2 notes from 2 messages.\n\nDamaged notes:\n  undated Soup\n",
      stderr: "mailnote: the mailbox is saved, but a message is damaged or can't be read\n",
    }
  })
}

// The ways that a message can end. BOUNDARY stands for one that no other message has, since a
// repeated one is reported as damage.
table Ending | source: Text {
  text       | "\nSoup\n"
  markup     | html("<html><p>Soup</html>\n")
  parts      | multipart("mixed", ["\nSoup"], "BOUNDARY")
  nested     | multipart("mixed", [multipart("alternative", [html("<script>")])], "BOUNDARY")
  no_parts   | multipart("mixed", [], "BOUNDARY")
  attached   | attached(multipart("mixed", [html("Soup")], "BOUNDARY"))
  uuencoded  | "Content-Transfer-Encoding: x-uuencode\n\nbegin 644 a\n#04)#\n`\nend\n"
  base64     | "Content-Transfer-Encoding: base64\n\nQUJD\n"
}

table Separator | line: Str                                       | is_known: Bool {
  usual         | "From ann@example.com Mon Jan  4 10:00:00 2027" | true
  mailman       | "From ann at example.com  Tue Jan  5 10:00:00 2027" | true
  marked        | "\u{feff}From - Mon Jan 04 2027 10:00:00"       | true
  dateless      | "From ann@example.com"                          | false
  foreign       | "From ann Di 5. Jan 10:00:00 2027"              | false
  slashed       | "From ann 5/1/2027"                             | false
}

type Sequence = List<(Separator, Ending)> where it.size <= 5

test "whatever parts two messages, neither vanishes without a warning" (
  first: Ending,
  rest: Sequence,
  has_cr: Bool,
) with scenarios {
  messages = [(Separator.usual, first)] + rest
  var contents = "", found = first, is_in_script = false, is_unreadable = false
  var has_second_begin = false  // which is damage in a uuencoded body
  for at, (separator, ending) in messages {
    contents.add("{separator.line}\nSubject: Dish {at}\n")
    contents.add(ending.source.replace("BOUNDARY", "b{at}x") + "\n")

    // A message that's missed is read as the end of the last that was found. Only Base64 can't
    // keep it, or a script that's open in HTML and has a tag in it.
    if separator.is_known {
      found = ending
      is_in_script = false
    } else {
      if found == :base64 or is_in_script and ending.source.has('<') { is_unreadable = true }
      if found == :markup and ending == :nested { is_in_script = true }
      if found == :uuencoded and ending == :uuencoded { has_second_begin = true }
    }
  }

  with_tool(() => {
    outcome = export_mbox(if has_cr { contents.replace("\n", "\r\n") } else { contents })
    expect outcome.stdout.starts_with("Saved {messages.count(pair => pair.0.is_known)} note")

    saved = files_in("notes").values()
    var is_lost = false
    for at in 0..messages.size {
      if not saved.any(bytes => bytes.contains("Subject: Dish {at}")) { is_lost = true }
    }

    expect outcome.exit_code == if is_lost or has_second_begin { 1 } else { 0 }
    expect is_lost == is_unreadable
  })
}

// Saving and showing

test "whatever fails, there's a whole mailbox or none" with scenarios {
  set_time_limit(120s)
  with_tool(() => {
    write_file("mail.mbox", receipt_and_soup)
    check_all_or_nothing("--mailbox mail.mbox notes")
  })
}

test "two mailboxes that are exported to one folder don't mix" with scenarios {
  with_tool(() => {
    write_file("soup.mbox", mailbox_of([html("Soup\n")]))
    write_file("tea.mbox", mailbox_of(["Subject: Tea\n"]))
    check_concurrent("--mailbox soup.mbox out", "--mailbox tea.mbox out", busy: ["it's busy"])
  })
}

test "--open shows a mailbox's index, and says so if it can't" with scenarios {
  (code, exit_code) = each((0, 0), (3, 4))
  with_tool(() => {
    Exec.register("xdg-open", Script { code })
    expect run_command("--mailbox --open - notes", input: receipt_and_soup).exit_code == exit_code
    expect Exec.calls is [["xdg-open", path]] and path.ends_with("/notes/index.html")
  })
}
