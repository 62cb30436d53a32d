// Tests how a note is read, saved and shown, by running the real main on a simulated machine.
// main_message.tests, main_mailbox.tests and main_copies.tests have the rest of main's tests.
import codec
import exec { Script }
import server/scenarios {
  CommandResult, check_all_or_nothing, check_concurrent, main_host, read_file, run_command,
  write_file,
}
import ./sample_pages { after_policy }
import ./samples { file, from_line, html, mailbox_of, multipart, png }

// Helpers for all of those files

pub fn with_tool(scene: fn()) {
  soup = html("<p>Soup</p>")
  cake = multipart("related", [html("<img src=cid:a><img src=cid:b>"), png("a", "cake.png", "A")])
  scenarios.run(main, autostart: false, files: [("soup.eml", soup), ("cake.eml", cake)], scene)
}

pub fn export_mbox(contents: Str) -> CommandResult {
  write_file("mail.mbox", contents)
  run_command("--mailbox mail.mbox notes")
}

pub fn body_of(note_folder: Str) -> Text? {
  page = try read_file("{note_folder}/note.html")
  after_policy(page)
}

// Returns every file on the machine, by its path.
pub fn files_on_disk() -> Map<Text, List<u8>> {
  var files = Map<Text, List<u8>>()
  main_host().edit_disk(disk => files = disk.files)
  files
}

// Returns the files in a folder and below it, by their paths from there.
pub fn files_in(top: Str) -> Map<Text, List<u8>> {
  var files = Map<Text, List<u8>>()
  for path, contents in files_on_disk() {
    if path.strip_prefix("{top}/") is some(name) { files[name] = contents }
  }

  files
}

// Reading a message

test "a message becomes a note, from a file or from standard input" with scenarios {
  with_tool(() => {
    done = CommandResult { stdout: "Saved note.html with 0 inline images.\n" }
    expect run_command("soup.eml soup") == done
    expect body_of("soup") == "<p>Soup</p>"
    expect run_command("- tea", input: html("<p>Tea</p>")) == done
    expect body_of("tea") == "<p>Tea</p>"
  })
}

test "a message that can't be read leaves no note" with scenarios {
  words = each("Dear Ann", "<html><p>Soup</html>\n")
  with_tool(() => {
    expect run_command("lost.eml out") == CommandResult {
      exit_code: 2,
      stderr: "mailnote: can't read the message: \"lost.eml\": no such file or folder\n",
    }

    expect run_command("- out", input: words) == CommandResult {
      exit_code: 2,
      stderr: "mailnote: can't read the message: it isn't a mail message, since it has no header\n",
    }

    expect read_file("out/note.html") is none
  })
}

test "one message is exported as it's written, with or without a From line" with scenarios {
  (start, text) = each((from_line, ">From Ann\nFrom here on\n\n"), ("", "a\n\n{from_line}A: b\n"))
  with_tool(() => {
    expect run_command("- out", input: start + html(text))
      == CommandResult { stdout: "Saved note.html with 0 inline images.\n" }
    expect body_of("out") == text
  })
}

test "a mailbox of two messages isn't taken for one" with scenarios {
  with_tool(() => {
    expect run_command("- out", input: mailbox_of([html("Soup\n"), html("Tea\n")]))
      == CommandResult {
        exit_code: 2,
        stderr: "mailnote: can't read the message: "
          + "it's a mailbox of several messages, so export it with --mailbox\n",
      }

    expect read_file("out/note.html") is none
  })
}

test "a mailbox with Mailman's From line isn't taken for one message" with scenarios {
  input = each("", "\u{feff}")
    + mailbox_of(["Subject: One\n" + multipart("mixed", [html("<p>One")])])
    + "From ann at example.com  Tue Jan  5 10:00:00 2027\nSubject: Two\n\nTwo leeks\n"
  with_tool(() => {
    refused = run_command("- note", input)
    expect refused.exit_code == 2 and refused.stdout == "" and refused.stderr.contains("--mailbox")
  })
}

// Saving its note

type Attachments = List<(Text, List<u8>)> where it.size <= 6

test "the disk gains the note's files, and nothing else" (extras: Attachments) with scenarios {
  var parts: List<Text> = [
    html("<img src=cid:a><img src=cid:b><td background=//example.com/c><img src=data:,D>"),
    png("a", "a.png", [0, 255, 13, 10]),
    file("text/plain", "empty.txt", ""),
  ]

  for (name, contents) in extras {
    parts.push(file("application/pdf", "=?utf-8?B?{codec.base64(name)}?=", contents))
  }

  source = multipart("related", parts)
  exported = note.from_message(message.parse(source))
  with_tool(() => {
    var expected = files_on_disk()
    expected["out/note.html"] = exported.page.bytes
    expected["out/report.txt"] = exported.report.bytes
    for saved in exported.links.folder.files { expected["out/{saved.name}"] = saved.contents }

    expect run_command("- out", input: source).stdout == exported.report
    expect files_on_disk() == expected
  })
}

test "a folder that's in use is left alone" with scenarios {
  with_tool(() => {
    write_file("mine/note.html", "my own words")
    expect run_command("soup.eml mine") == CommandResult {
      exit_code: 3,
      stderr: "mailnote: can't save the note: \"mine\": it already exists\n",
    }

    expect read_file("mine/note.html") == "my own words"
  })
}

test "whatever fails, there's a whole note or none" with scenarios {
  with_tool(() => check_all_or_nothing("cake.eml out"))
}

test "two exports to one folder don't mix" with scenarios {
  with_tool(() => check_concurrent("soup.eml out", "cake.eml out", busy: ["it's busy"]))
}

// Showing its note

test "--open shows the saved note, and doesn't wait for the browser" with scenarios {
  with_tool(() => {
    Exec.register("xdg-open", each(Script {}, Script { steps: [:sleep(1h)] }))
    expect run_command("cake.eml cake").exit_code == 0
    expect Exec.calls == []

    began = Clock.now()
    expect run_command("--open soup.eml soup").exit_code == 0
    expect Clock.now() - began < 5s
    expect Exec.calls is [["xdg-open", path]]
      and path.starts_with("/")
      and path.ends_with("/soup/note.html")
  })
}

test "--open says so if there's no browser, and keeps the note" with scenarios {
  with_tool(() => {
    Exec.register("xdg-open", each(Script { code: 3 }, Script { runnable: false }))
    outcome = run_command("--open soup.eml soup")
    expect outcome.exit_code == 4
    expect outcome.stderr.starts_with(
      "mailnote: the note is saved, but can't be opened: the desktop"
    )
    expect body_of("soup") == "<p>Soup</p>"
  })
}
