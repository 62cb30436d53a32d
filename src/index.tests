import codec
import url
import ./sample_pages { start_tags, tag_names }
import ./samples { catalog_of, html, multipart, png }

// Returns the file that a browser would open for each link, if the index is in /moved.
fn targets(page: Str) -> List<Text> {
  start_tags(page).filter_map(tag => tag.get("href").map(address => {
    whole = url.resolve("file:///moved/index.html", address) else panic("a bad address")
    expect not whole.has('#') and not whole.has('?')
    whole.percent_decode() else panic("a bad escape")
  }))
}

test "each note has its day, sender, subject and marks, and unreadable messages follow" {
  listed = catalog_of([
    "just words",
    "Date: 4 Jan 2027 10:00 +0000\nFrom: =?utf-8?Q?Zo=C3=AB?= <z@example.com>\nSubject: Re: 5%\n"
      + html("<img src=//example.com/a>"),
    "Subject: Soup\n" + html("<img src=cid:a>"),
    png("a", "a.png", ""),
    multipart("related", [html("<img src=cid:b>"), png("a", "a.png", "")]),
  ])

  expect write(listed).trim_prefix(head.text()) == """
    <tr><td>2027-01-04</td><td>Zoë &lt;z@example.com&gt;</td><td><a href="./2027-01-04%20Re_%205%25/note.html">Re: 5%</a></td><td></td></tr>
    <tr><td>undated</td><td></td><td><a href="./undated%20Soup/note.html">Soup</a></td><td>missing images</td></tr>
    <tr><td>undated</td><td></td><td><a href="./undated%20no%20subject/note.html">no subject</a></td><td>damaged</td></tr>
    <tr><td>undated</td><td></td><td><a href="./undated%20no%20subject-2/note.html">no subject</a></td><td>damaged, missing images</td></tr>
    </table>
    <h2>Messages that can't be read, kept as they came</h2>
    <ul>
    <li><a href="./unreadable-1.eml">unreadable-1.eml</a></li>
    </ul>

    """
}

test "an empty mailbox has an empty index" {
  expect write(catalog_of([])) == head.text() + "</table>\n"
}

// These are in the index's order. By the moment, `late` would come before `early`.
table Day  | date: Str                 | text: Str {
  far      | "1 Jan 9999 00:00 +0000"  | "9999-01-01"
  early    | "5 Jan 2027 00:10 +0900"  | "2027-01-05"
  late     | "4 Jan 2027 23:30 -0800"  | "2027-01-04"
  long_ago | "31 Dec 1969 10:00 +0000" | "1969-12-31"
  undated  | "soon"                    | "undated"
}

test "the newest day is first, undated notes are last, and ties keep their order" (
  days: List<Day?>,
) {
  var messages = List<Text>(), expected = List<Text>()
  for at, day in days {
    messages.push(day.map(known => "Date: {known.date}\nSubject: {at}\n") else "")
  }

  for wanted in Day.all {
    for at, day in days {
      if day == wanted { expected.push("file:///moved/{wanted.text} {at}/note.html") }
    }
  }

  for at, day in days {
    if day is none { expected.push("file:///moved/unreadable-{at + 1}.eml") }
  }

  expect targets(write(catalog_of(messages))) == expected
}

test "the time of day doesn't break a tie" {
  listed = catalog_of(["09", "23", "01"].map(hour => "Date: 4 Jan 2027 {hour}:00 +0000\n"))
  expect targets(write(listed))
    == ["", "-2", "-3"].map(number => "file:///moved/2027-01-04 no subject{number}/note.html")
}

test "no subject or sender can break a link, or add markup" (other: Text) {
  value = each("<img src=//example.com/a>", `"><script>`, "a#b?c", "%2e%2e/", "&amp;'") + other
  encoded = "=?utf-8?B?{codec.base64(value)}?="
  listed = catalog_of(["From: {encoded}\nSubject: {encoded}\n"])
  expect targets(write(listed)) == ["file:///moved/{listed.notes[0].folder}/note.html"]

  plain = write(catalog_of(["Subject: a\n"]))
  expect tag_names(write(listed)) == tag_names(plain)
}
