# Reviews

## 2027-01-07, of 9ca0f4a

Tried with the built program: about 50 odd shapes of MIME, HTML and CSS; 15 forms of `From ` line;
mailboxes that were cut short or joined; copies that differ in headers, folding and line endings;
4,000 messages with hostile names and subjects, checking every index link, picture and skipped copy;
48,000 mutated messages; large messages of 16 shapes; links, pipes, kills and two exports at once.
Nothing panicked, hung or overwrote a file. There was no browser, so notes were only read as text.

### Bugs, worst first

**1. A message is lost with no warning if its `From ` line isn't recognized, and the one before it is
multipart.** Export this with `--mailbox`. Its second `From ` line is as Mailman's archives write it,
so joining one to a mailbox with `cat` gives such a file.

    From shop@example.com Mon Jan  4 10:00:00 2027
    Subject: One
    Content-Type: multipart/mixed; boundary=b

    --b

    first
    --b--

    From ann at example.com  Tue Jan  5 10:00:00 2027
    Subject: Two

    Two leeks

- Right: "Two" is saved, or the user is told that something wasn't (NOTES.md, rule 7). NOTES.md lets
  that line count as prose, but not be thrown away with all that follows it.
- Got: `Saved 1 note from 1 message.` and exit code 0. "Two leeks" is in no file. Without
  `--mailbox`, the file isn't refused, and loses "Two" in the same way.
- A message is lost in the same way after a `From ` line with a two-digit year, a zone of `+01:00`,
  a trailing `remote from x`, a sender of `Ann Lee <ann@example.com>`, or a byte order mark before it.
- A file that's all in Mailman's form, or begins with a byte order mark, is refused with
  `--mailbox`. Without it, only its first message is saved if that's multipart, with exit code 0.
- If a message is cut short inside a picture, in the middle of a line, and the next `From ` line
  follows on that line, the next message is lost too. The exit code is 1, but the report only calls
  the first one damaged.

**2. A copy gets a second note if a server added white space to its To.** Put this in a mailbox
twice, the second time with a space, or a line break and a tab, after the comma:

    From shop@example.com Mon Jan  4 10:00:00 2027
    Message-ID: <1@example.com>
    Subject: Soup
    To: ann@example.com,bob@example.com

    Two leeks

- Right: one note, and `message 2 is a copy of undated Soup`. NOTES.md says that the white space in
  To may differ, and rule 10 that a message delivered twice gets one note.
- Got: `Saved 2 notes from 2 messages.`, with `undated Soup` and `undated Soup-2`.

**3. A plain log is refused as uuencoded files.** The message has a 5 KB header (50 Received fields),
and a text of 300 lines: `begin 00:00 backup`, `begin 00:01 backup` and so on.

- Right: a note. NOTES.md's limit counts the files that are uuencoded in a text, and this has none.
  With `start` for `begin`, it's exported.
- Got: exit code 2, and `it has a long header before too many tiny uuencoded files`. In a mailbox,
  it's kept as `unreadable-1.eml`.

**4. Dense HTML takes far more memory than README.md says.** The message is 19 MB of HTML: 500,000
lines of `<tr><td class=a>1</td><td>2</td></tr>`.

- Right: "a few times the largest one's size".
- Got: 464 MB in a mailbox, and 446 MB alone, which is about 24 times. The export succeeds.

### For the owner to decide
Each of these was seen, with exit code 0 where the export ended. Most are named in README.md or
NOTES.md, and may be deliberate.

- **Should text that a browser would hide be dropped?** With
  `<p>Soup<iframe src="https://example.com/v"/><p>Two leeks`, all after the `<iframe/>` is in no
  file, and the report doesn't say so. `<script src="x"/>` in the head empties the whole note.
  `<title/>` leaves it blank too, though the text is then still in the source.
- **Should the plain version be used if the HTML is empty?** Such a multipart/alternative gives a
  blank note, and its text is in no file.
- **Should a guessed character set be reported?** Unlabeled KOI8-R "Привет" is saved as "ðÒÉ×ÅÔ".
- **Should a picture that a browser can't show be linked as an attachment?** A TIFF in an `<img>`, or
  a picture in a `<noscript>`, counts as shown, so neither the attachments nor the report name it.
- **Should an untyped BMP be saved?** It's printed in the note as text, against rule 4.
- **Should a reference take a picture from an attached message?** If the message lacks `cid:logo`
  and a forwarded one has it, the note shows that one, and reports nothing missing.
- **Should a picture be found by its Content-Location?** It's kept as an attachment, but the note
  shows a placeholder, and the report says that the picture is from outside the message.
- **Should links still work when `<base href>` is removed?** `<a href="leek.html">` then names a
  local file that isn't there, and the site's address is gone.
- **Should a slash in a file's name become `_`?** `Invoice 01/2027.pdf` is saved as `2027.pdf`, and
  `A: plan.pdf` as `plan.pdf`.
- **Should Ctrl-C clean up?** It leaves a hidden `.partial-tree-of-FOLDER` beside FOLDER, as a kill
  does, until the next export to that FOLDER.
- **Should a copy be skipped if only its From's quotes differ?** `Shop <…>` and `"Shop" <…>` give two
  notes. So does a copy to which a filter added a malformed header field.
