# Reviews

## 2027-01-07, of 9ca0f4a

Tried with the built program: about 50 odd shapes of MIME, HTML and CSS; 15 forms of `From ` line;
mailboxes that were cut short or joined; copies that differ in headers, folding and line endings;
4,000 messages with hostile names and subjects, checking every index link, picture and skipped copy;
48,000 mutated messages; large messages of 16 shapes; links, pipes, kills and two exports at once.
Nothing panicked, hung or overwrote a file. There was no browser, so notes were only read as text.

### Bugs, worst first

**1. A message is lost with no warning if its `From ` line isn't recognized, and the one before it is
multipart.** Export this with `--mailbox`. Its second `From ` line is as Mailman's archives write it,
so joining one to a mailbox with `cat` gives such a file.

    From shop@example.com Mon Jan  4 10:00:00 2027
    Subject: One
    Content-Type: multipart/mixed; boundary=b

    --b

    first
    --b--

    From ann at example.com  Tue Jan  5 10:00:00 2027
    Subject: Two

    Two leeks

- Right: "Two" is saved, or the user is told that something wasn't (NOTES.md, rule 7). NOTES.md lets
  that line count as prose, but not be thrown away with all that follows it.
- Got: `Saved 1 note from 1 message.` and exit code 0. "Two leeks" is in no file. Without
  `--mailbox`, the file isn't refused, and loses "Two" in the same way.
- A message is lost in the same way after a `From ` line with a two-digit year, a zone of `+01:00`,
  a trailing `remote from x`, a sender of `Ann Lee <ann@example.com>`, or a byte order mark before it.
- A file that's all in Mailman's form, or begins with a byte order mark, is refused with
  `--mailbox`. Without it, only its first message is saved if that's multipart, with exit code 0.
- If a message is cut short inside a picture, in the middle of a line, and the next `From ` line
  follows on that line, the next message is lost too. The exit code is 1, but the report only calls
  the first one damaged.

**2. A copy gets a second note if a server added white space to its To.** Put this in a mailbox
twice, the second time with a space, or a line break and a tab, after the comma:

    From shop@example.com Mon Jan  4 10:00:00 2027
    Message-ID: <1@example.com>
    Subject: Soup
    To: ann@example.com,bob@example.com

    Two leeks

- Right: one note, and `message 2 is a copy of undated Soup`. NOTES.md says that the white space in
  To may differ, and rule 10 that a message delivered twice gets one note.
- Got: `Saved 2 notes from 2 messages.`, with `undated Soup` and `undated Soup-2`.

**3. A plain log is refused as uuencoded files.** The message has a 5 KB header (50 Received fields),
and a text of 300 lines: `begin 00:00 backup`, `begin 00:01 backup` and so on.

- Right: a note. NOTES.md's limit counts the files that are uuencoded in a text, and this has none.
  With `start` for `begin`, it's exported.
- Got: exit code 2, and `it has a long header before too many tiny uuencoded files`. In a mailbox,
  it's kept as `unreadable-1.eml`.

**4. Dense HTML takes far more memory than README.md says.** The message is 19 MB of HTML: 500,000
lines of `<tr><td class=a>1</td><td>2</td></tr>`.

- Right: "a few times the largest one's size".
- Got: 464 MB in a mailbox, and 446 MB alone, which is about 24 times. The export succeeds.

### For the owner to decide
Each of these was seen, with exit code 0 where the export ended. Most are named in README.md or
NOTES.md, and may be deliberate.

- **Should text that a browser would hide be dropped?** With
  `<p>Soup<iframe src="https://example.com/v"/><p>Two leeks`, all after the `<iframe/>` is in no
  file, and the report doesn't say so. `<script src="x"/>` in the head empties the whole note.
  `<title/>` leaves it blank too, though the text is then still in the source.
- **Should the plain version be used if the HTML is empty?** Such a multipart/alternative gives a
  blank note, and its text is in no file.
- **Should a guessed character set be reported?** Unlabeled KOI8-R "Привет" is saved as "ðÒÉ×ÅÔ".
- **Should a picture that a browser can't show be linked as an attachment?** A TIFF in an `<img>`, or
  a picture in a `<noscript>`, counts as shown, so neither the attachments nor the report name it.
- **Should an untyped BMP be saved?** It's printed in the note as text, against rule 4.
- **Should a reference take a picture from an attached message?** If the message lacks `cid:logo`
  and a forwarded one has it, the note shows that one, and reports nothing missing.
- **Should a picture be found by its Content-Location?** It's kept as an attachment, but the note
  shows a placeholder, and the report says that the picture is from outside the message.
- **Should links still work when `<base href>` is removed?** `<a href="leek.html">` then names a
  local file that isn't there, and the site's address is gone.
- **Should a slash in a file's name become `_`?** `Invoice 01/2027.pdf` is saved as `2027.pdf`, and
  `A: plan.pdf` as `plan.pdf`.
- **Should Ctrl-C clean up?** It leaves a hidden `.partial-tree-of-FOLDER` beside FOLDER, as a kill
  does, until the next export to that FOLDER.
- **Should a copy be skipped if only its From's quotes differ?** `Shop <…>` and `"Shop" <…>` give two
  notes. So does a copy to which a filter added a malformed header field.

## 2027-01-07, a second look, of e250244

The code is the same as above, so those bugs and questions stand, and aren't repeated here.

Tried with the built program: 6,000 random trees of multiparts and attached messages, each with a
CR LF copy, checking that every picture is saved once and no text is lost outside an alternative;
49 names of character sets; 24 forms of Date; prose that looks like uuencode; about 40 more shapes of
HTML and CSS; 30 inputs built to be slow; mailboxes of up to 500,000 messages; 20 odd FOLDERs with
`--open` and a stand-in for the desktop; and limits on open files and on a file's size. Nothing
panicked, hung or left half a folder. There was still no browser, so notes were only read as text.

### Bugs, worst first
All of these end with exit code 0. The first three and the last need unusual mail.

**1. A note shows the wrong picture if one multipart/related is inside another.** Two bodies each
come with their own `<1>`:

    Subject: Soups
    Content-Type: multipart/mixed; boundary=m

    --m
    Content-Type: multipart/related; boundary=a

    --a
    Content-Type: text/html

    Leek <img src="cid:1">
    --a
    Content-Type: image/png; name=leek.png
    Content-ID: <1>

    leek
    --a--
    --m
    Content-Type: multipart/related; boundary=b

    --b
    Content-Type: multipart/related; boundary=c

    --c
    Content-Type: text/html

    Beet <img src="cid:1">
    --c--
    --b
    Content-Type: image/png; name=beet.png
    Content-ID: <1>

    beet
    --b--
    --m--

- Right: `Beet <img src="beet.png">`. That HTML and beet.png are both in the multipart/related `b`,
  and leek.png isn't. NOTES.md says that the one in the same multipart/related wins, and rule 2 that
  I never see the wrong picture.
- Got: `Beet <img src="leek.png">`, and the report says that nothing refers to beet.png.

**2. Plain text is lost if it looks a little like a uuencoded file.**

    Subject: My shift

    begin 0700 Monday
    LUNCH 12:00-12:30
    end

- Right: a note with those three lines, or at least a report of damage. The second line isn't whole
  uuencode: its `L` promises 44 bytes, and it has 12.
- Got: a note with none of the text, and an attachment `Monday` of 44 meaningless bytes. "LUNCH" is
  in no file, and no damage is reported. The same happens with the two lines `12:00 LUNCH` and
  `15:00 HQ`, but not with `Lunch at noon`.

**3. A copy gets a second note if its line endings differ and its text has `=0D` at a line's end.**
Some senders write quoted-printable that way. Put this in a mailbox twice, once with LF and once
with CR LF:

    From shop@example.com Mon Jan  4 10:00:00 2027
    Message-ID: <1@example.com>
    Subject: Soup
    Content-Transfer-Encoding: quoted-printable

    Two leeks=0D
    One onion=0D

- Right: one note, as there is without the `=0D`. NOTES.md lets copies differ by CR LF for LF, and
  rule 10 gives them one note.
- Got: `Saved 2 notes from 2 messages.`, with `undated Soup` and `undated Soup-2`. HTML does the same.

**4. A mailbox takes two or three times the memory for each message that README.md says.** It has
100,000 one-line messages, each with an ID, a Date, `From: Corner Shop <orders@shop.example.com>` and
`Subject: Your receipt for order N`.

- Right: "about 700 bytes for each", so about 70 MB.
- Got: 149 MB. With a sender and a subject of ordinary length in Russian, it's 219 MB.

**5. A file loses its whole name if that has a control character.** The part has
`Content-Type: application/pdf; name="=?utf-8?Q?Invoice=0A2027.pdf?="`.

- Right: `Invoice_2027.pdf`. NOTES.md says that a file keeps the sender's name where it can, and that
  unsafe characters become `_`.
- Got: `attachment`, with no extension. The sender's name is in no file.

**6. A reference gets the wrong part if a Content-ID isn't ASCII and the text is Latin-1.** HTML with
`charset=iso-8859-1` has `cid:%E9` and `cid:%C3%A9`. The first picture's ID is the byte E9 between
brackets, and the second's is the bytes C3 A9.

- Right: each reference gets its own picture (SPEC.md, and rule 2), as it does with `charset=utf-8`.
- Got: `cid:%E9` is reported missing, and `cid:%C3%A9` shows the first picture.

### For the owner to decide
Each of these was seen, with exit code 0 where the export ended, and may be deliberate.

- **Should a second HTML part in a multipart/alternative replace the first?** If a filter adds
  `<p>Scanned for viruses` there as a last part, that's the whole note. The real text is in no file,
  and the report doesn't say so. A plain footer replaces a plain text in the same way.
- **Should text before a multipart's first boundary or after its last be kept?** It's in no file,
  even when it's the message's only text. Two messages with one ID that differ only there, or only
  in their plain versions or their Cc, count as copies.
- **Should Cc be kept?** It's in no file, though README.md says that a note gives the "recipients".
- **Should the text in a `<noframes>` or an `<iframe>` be kept?** If it has a tag, it's dropped, as
  NOTES.md allows. So `<frameset><frame src="https://example.com/"><noframes><p>Two leeks` leaves a
  note with no text, and a report that lists nothing.
- **Should a file with no name get an extension from its type?** A PDF or a calendar invitation is
  saved as `attachment`, and nothing records its type. So is a text/enriched or XHTML body, whose
  note is then blank.
- **Should a Date that isn't standard still give a day?** `2027-01-04T10:00:00Z` is `undated`, and so
  is a usual date whose zone is `"GMT"`, `0100` or `Eastern Standard Time`.
- **Should 7-bit text that isn't decoded be reported?** "你好" with `charset=hz-gb-2312` is saved as
  `~{Dc:C~}`, since it's valid UTF-8. Unlabeled ISO-2022-JP plain text is garbled too.
- **Should a part that isn't the picture it says it is count as shown?** An image/png that holds
  `<html>404</html>`, or Thunderbird's notice that it was detached, is reported as an inline image.
- **Should a `cid:` inside an SVG picture be followed?** The SVG is shown with that reference still
  in it, and the report says that nothing refers to the picture that it names.
- **Should `crossorigin` be removed from a picture?** It's kept, and browsers are known to refuse a
  local file that's asked for that way. That needs trying in a browser.
- **Should a patch's own `From ` line split a message?** If the mailbox didn't quote
  `From 1a2b3c Mon Sep 17 00:00:00 2001`, the patch becomes a note of its own, whatever
  Content-Length says. A single such message that begins with a `From ` line is refused.
- **Should `.receipt` be saved as `receipt`?** NOTES.md says that leading dots are dropped, but it's
  saved as `unnamed.receipt`, as a test expects.
