// Tests which of a mailbox's messages are skipped as copies, by running the real main.
import server/scenarios { CommandResult, read_file, run_command }
import ./main { body_of, export_mbox, files_in, with_tool }
import ./samples {
  costly_message, from_line, from_shop, html, logo, mailbox_of, monday, multipart, tuesday,
  unclosed_multipart,
}

fn with_id(id: Str, date: Str, subject: Str, rest: Str) -> Text {
  from_shop(date, subject, "Message-ID: {id}\n{rest}")
}

const paid = multipart("related", [html(`<p>Total 12.50 <img src="cid:logo">`), logo])
const first_receipt = with_id("<r1@example.com>", monday, "Your receipt", paid)
const leek_soup = with_id("<s1@example.com>", tuesday, "Leek soup", html("<p>Two leeks\n"))

// What's saved and reported

test "a message that was delivered three times gets one folder and one row" with scenarios {
  summary = """
    Saved 2 notes from 4 messages.

    Duplicates that were skipped:
      message 3 is a copy of 2027-01-04 Your receipt
      message 4 is a copy of 2027-01-04 Your receipt

    """

  with_tool(() => {
    expect export_mbox(mailbox_of([first_receipt, leek_soup, first_receipt, first_receipt]))
      == CommandResult { stdout: summary }
    expect read_file("notes/report.txt") == summary
    expect Set.of(files_in("notes").keys().map(path => copy path.cut('/').0)) == Set.of<Text>([
      "2027-01-04 Your receipt",
      "2027-01-05 Leek soup",
      "index.html",
      "report.txt",
    ])
    expect read_file("notes/index.html") is some(page) and page.count("<tr><td>") == 2
  })
}

test "the note is made from the first copy" with scenarios {
  with_tool(() => {
    _ = export_mbox(mailbox_of([leek_soup, leek_soup.replace("\n", "\r\n")]))
    expect body_of("notes/2027-01-05 Leek soup") is some(body) and body.ends_with("Two leeks\n")
    expect read_file("notes/2027-01-05 Leek soup-2/note.html") is none
  })
}

test "a copy uses up no name, and its note is listed and counted once" with scenarios {
  gone = html(`<img src="cid:gone"><img src="https://example.com/opened.gif">` + "\n")
  second = with_id("<r2@example.com>", monday, "Your receipt", gone)
  with_tool(() => {
    expect export_mbox(mailbox_of([first_receipt, first_receipt, second, second, first_receipt]))
      == CommandResult {
        stdout: """
          Saved 2 notes from 5 messages.

          Notes with missing images:
            2027-01-04 Your receipt-2

          Duplicates that were skipped:
            message 2 is a copy of 2027-01-04 Your receipt
            message 4 is a copy of 2027-01-04 Your receipt-2
            message 5 is a copy of 2027-01-04 Your receipt

          Notes with images that weren't fetched: 1

          """,
      }
  })
}

test "a copy counts toward an unreadable message's place, which is never a copy" with scenarios {
  with_tool(() => {
    expect export_mbox(mailbox_of([leek_soup, leek_soup, "just words\n", "just words\n"]))
      == CommandResult {
        exit_code: 1,
        stdout: """
          Saved 1 note from 4 messages.

          Messages that can't be read, kept as they came:
            unreadable-3.eml
            unreadable-4.eml

          Duplicates that were skipped:
            message 2 is a copy of 2027-01-05 Leek soup

          """,
        stderr: "mailnote: the mailbox is saved, but a message is damaged or can't be read\n",
      }
  })
}

test "a damaged message's copy is skipped too" with scenarios {
  unclosed = unclosed_multipart("mixed", [html("<p>Total")])
  damaged = with_id("<d1@example.com>", monday, "Your receipt", unclosed)
  with_tool(() => {
    expect export_mbox(mailbox_of([damaged, damaged])) == CommandResult {
      exit_code: 1,
      stdout: """
        Saved 1 note from 2 messages.

        Damaged notes:
          2027-01-04 Your receipt

        Duplicates that were skipped:
          message 2 is a copy of 2027-01-04 Your receipt

        """,
      stderr: "mailnote: the mailbox is saved, but a message is damaged or can't be read\n",
    }
  })
}

// Which messages are copies

test "copies may have come by different servers" with scenarios {
  input = from_line
    + "Received: by mx1.example.com; Mon, 4 Jan 2027 10:00:05 +0000\nX-Mozilla-Status: 0001\n"
    + first_receipt
    + "\nFrom - Wed Jan 06 08:30:00 2027\nX-Mozilla-Status: 0000\nDelivered-To: me@example.com\n"
    + "Received: by mx2.example.com; Wed, 6 Jan 2027 08:30:00 +0000\n"
    + first_receipt.replace("Message-ID: <r1@example.com>", "Message-Id:\n <r1@example.com> ")

  with_tool(() => {
    expect run_command("--mailbox - notes", input) == CommandResult {
      stdout: """
        Saved 1 note from 2 messages.

        Duplicates that were skipped:
          message 2 is a copy of 2027-01-04 Your receipt

        """,
    }
  })
}

test "a copy may differ in line endings or HTML's last </div>, but not in a space after a comma"
    with scenarios {
  header = "Message-ID: <1@example.com>\nSubject: Soup\nTo: ann@example.com,bob@example.com\n"
  recipe = "{header}\nTwo leeks\nOne onion\n"
  contents = mailbox_of([
    recipe,
    "{recipe}\n\n".replace("\n", "\r\n"),
    recipe.replace("onion", "onion</div>"),
    header + html("<div>Two leeks</div>\n"),
    header + html("<div>Two leeks\n"),
    recipe.replace(",", ", "),
  ])

  with_tool(() => {
    expect export_mbox(contents) == CommandResult {
      stdout: """
        Saved 4 notes from 6 messages.

        Duplicates that were skipped:
          message 2 is a copy of undated Soup
          message 5 is a copy of undated Soup-3

        """,
    }
  })
}

test "messages with no ID, an empty one or one in another case aren't copies" with scenarios {
  total = html("<p>Total 12.50\n")
  unnamed = List.filled(2, from_shop(monday, "Your receipt", total))
  named = ["", "", "<r1@example.com>", "<R1@example.com>"].map(
    id => with_id(id, monday, "Your receipt", total)
  )
  with_tool(() => {
    expect export_mbox(mailbox_of(unnamed + named))
      == CommandResult { stdout: "Saved 6 notes from 6 messages.\n" }
  })
}

test "a different message with the same ID isn't lost, and has copies of its own" with scenarios {
  other = first_receipt.replace("12.50", "3.00")
  with_tool(() => {
    expect export_mbox(mailbox_of([first_receipt, other, other, first_receipt])) == CommandResult {
      stdout: """
        Saved 2 notes from 4 messages.

        Duplicates that were skipped:
          message 3 is a copy of 2027-01-04 Your receipt-2
          message 4 is a copy of 2027-01-04 Your receipt

        """,
    }

    expect body_of("notes/2027-01-04 Your receipt-2") is some(body) and body.contains("Total 3.00")
  })
}

test "what follows the closing boundary ends the note, and tells it from a copy" with scenarios {
  soup = "Message-ID: <1@example.com>\nSubject: Soup\n" + multipart("mixed", [html("<p>Soup")])
  missed = "\nFrom ann@example.com\nSubject: Two\n\nTwo leeks\n"
  with_tool(() => {
    expect export_mbox(mailbox_of([soup + missed, soup + "One onion\n", soup, soup + " \n\n"]))
      == CommandResult {
        stdout: """
          Saved 3 notes from 4 messages.

          Duplicates that were skipped:
            message 4 is a copy of undated Soup-3

          """,
      }

    expect body_of("notes/undated Soup") is some(first) and first.ends_with(">{missed}</div>")
    expect body_of("notes/undated Soup-2") is some(second) and second.ends_with("One onion\n</div>")
    expect body_of("notes/undated Soup-3") is some(third) and third.ends_with("<p>Soup")
  })
}

// A model

// No two of these say the same, but they all have one subject.
table Content | source: Text {
  soup        | html("Soup\n")
  tea         | html("Tea\n")
  unreadable  | costly_message
}

table Id  | field: Str {
  missing | ""
  empty   | "Message-ID: \n"
  small   | "Message-ID: <a@b>\n"
  capital | "Message-ID: <A@b>\n"
}

type Deliveries = List<(Id, Content)> where it.size <= 12

test "a mailbox's notes and skipped copies match a simple model" (deliveries: Deliveries)
    with scenarios {
  var sources = List<Text>(), notes = List<(Id, Content, Text)>(), kept = "", skipped = ""
  var expected: Set<Text> = Set.of<Text>(["index.html", "report.txt"])
  for at, (id, content) in deliveries {
    sources.push("Received: by mx{"0".repeat(at)}\n{id.field}Subject: Lunch\n{content.source}")
    original = notes.first_where(made => made.0 == id and made.1 == content).map(made => made.2)
    if content == :unreadable {
      kept.add("  unreadable-{at + 1}.eml\n")
      expected.add("unreadable-{at + 1}.eml")
    } else if id is :small | :capital and original is some(name) {
      skipped.add("  message {at + 1} is a copy of {name}\n")
    } else {
      name = if notes.is_empty() { "undated Lunch" } else { "undated Lunch-{notes.size + 1}" }
      notes.push((id, content, name))
      expected.extend(["{name}/note.html", "{name}/report.txt"])
    }
  }

  var summary = "Saved {notes.size.with_noun("note")} from {sources.size.with_noun("message")}.\n"
  if kept != "" {
    summary.add("\nMessages that can't be read, kept as they came:\n{kept}")
  }

  if skipped != "" { summary.add("\nDuplicates that were skipped:\n{skipped}") }

  with_tool(() => {
    outcome = export_mbox(mailbox_of(sources))
    expect outcome.stdout == summary and outcome.exit_code == if kept == "" { 0 } else { 1 }
    expect Set.of(files_in("notes").keys()) == expected
    expect read_file("notes/index.html") is some(page) and page.count("<tr><td>") == notes.size
    for (_, content, name) in notes {
      text = content.source.cut_text("\n\n").1 else panic("no body")
      expect body_of("notes/{name}") is some(body) and body.ends_with(text)
    }
  })
}
