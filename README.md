# mailnote

Exports an HTML mail message, or a whole mailbox, as local notes that display offline. It saves each
inline image beside its note, points the `cid:` references at those files, and reports what's
missing.

    stet build -o tmp/mailnote
    tmp/mailnote examples/soup.eml tmp/soup

That prints this report:

    Saved note.html with 1 inline image.

    References to parts that the message doesn't have:
      missing-1.svg stands for "cid:bowl@example.com"

    Images from outside the message, which weren't fetched:
      missing-2.svg stands for "https://example.com/opened.gif"

    Images that nothing refers to, kept as attachments:
      basil.png

The folder then holds `note.html`, `report.txt`, the images, the placeholders and any other
attachments. The note begins with the message's subject, sender, recipients and date, and ends with
links to the attachments.

The command is `mailnote [--open] MESSAGE FOLDER`. MESSAGE is a file with one message, or `-` for
standard input. FOLDER has to be new or empty, and its parent has to exist. `--open` shows the
note in your browser, by `xdg-open`, or `open` on a Mac.

For a whole mailbox, run `mailnote [--open] --mailbox MAILBOX FOLDER`. MAILBOX is an mbox file, as
Thunderbird or Gmail writes, or `-`. FOLDER then holds:

- a folder for each message, such as `2027-01-04 Your receipt`, with what exporting it alone gives
- `unreadable-N.eml`, if the Nth message would be refused alone
- `index.html`, which links to all of those, newest first, and which `--open` shows
- `report.txt`, which is printed too, and lists what's unreadable, damaged, missing an image or
  skipped

A message that's in the mailbox several times is exported once, from its first copy. The report
gives each later copy's place, as in `message 3 is a copy of 2027-01-04 Your receipt`. Copies have
the same Message-ID and say the same, whatever header fields a server or a mail program added. A
message gets its own note if it has no ID, or if its subject, sender, recipients, date, text or
files differ from those of the earlier one with its ID.

Messages are exported one at a time. That takes a few times the largest one's size in memory, and
about 700 bytes for each of the others: 15 MB for a mailbox of 3.8 GB and 3,000 messages.

| Exit code | Meaning |
|-|-|
| 0 | It's saved. The report may still list missing images. |
| 1 | It's saved, but a message is damaged, or one in the mailbox can't be read. The report says more. |
| 2 | The command line is wrong, the file can't be read, or it's a mailbox of several messages and `--mailbox` wasn't given. Nothing is saved. |
| 3 | It can't be saved, or its report can't be printed. |
| 4 | It's saved, but `--open` failed. |

Text in a character set that isn't known is reported as damage, unless it's valid UTF-8 or its HTML
names one that is. Text that names no character set, or only US-ASCII, is guessed to be UTF-8 or
Windows-1252 with no warning, so it may be garbled even with exit code 0.

A picture that's sent with no name, and with no type or as plain text, is found if it's a PNG, JPEG,
GIF or WebP. One in another format may be read as text.

## What's proved

These hold for each part and each reference that's found. Finding them is only tested.

- A `cid:` reference is given the file of a part whose Content-ID, without its angle brackets,
  equals the reference with its escapes decoded. Of several, it's the first in the HTML's own
  multipart/related, or else the first that was found. If there's none, it's given a placeholder.
- Of a Content-ID field, nothing is dropped but one pair of angle brackets, and the space and
  comments outside them. The last comment may be cut short.
- Any other image is given the picture that's decoded from its `data:` address, or else a
  placeholder. It's never given a part's file. The exception is an empty background, which asks for
  no image. Which addresses are images, and how a `data:` address is decoded, are only tested.
- The address that's made for a file decodes to that file's name, and needs no escaping.
- The report lists every placeholder by its name, and with its whole address, unless that's a
  damaged `data:` address or has unprintable characters. It also lists every part other than the
  images that were given to a picture or a background. The headings are only tested.
- No name has a slash or a control character, or starts with a dot. No two are equal, and none is
  `note.html` or `report.txt`.
- Each part has one file of its own, with its contents, whatever refers to it.
- Unless an export fails to read or write, the page, the report and each of those files are handed
  to `add_to_tree`, with their contents, and nothing else is. That function always asks Stet's
  library to write a file of that name. The exit codes, and that the bytes reach the disk, are only
  tested.
- Apart from starting the browser, the command changes the disk only by having that library save
  FOLDER, and never asks it to replace what's there.

These hold for each message that's found in a mailbox, if the export succeeds. Finding them is only
tested.

- Unless it's skipped as a copy, each is handed to `add_to_tree` once: either whole, or as the files
  of the note that was made from it alone, under that note's folder. Which messages count as
  unreadable is only tested.
- Each readable message that has an ID gets a fingerprint, and no two notes have the same one. A
  message is skipped only if an earlier one with its fingerprint has a note, and then nothing is
  written for it. Finding the ID is only tested, and so is that copies have the same fingerprint and
  different messages don't.
- The report has a line for each skipped copy, with its place and the folder of that note.
- No note's folder has a name with a slash or a control character, or that starts with a dot. No
  two notes have the same folder.
- The index has a row for each note and an item for each unreadable message, and the report lists
  each unreadable message. That a row or an item is a link to the right file is only tested.

## What's only tested

- Finding and decoding the message's text, its parts and their Content-ID fields, however they're
  nested. That includes which are images, which multipart/related each is in, that the message's own
  are found before those of attached messages, and that an ID with comments around it is still
  matched.
- Finding the references in HTML and CSS, and writing the new addresses into them.
- That every start tag that a browser could find in the note has been rewritten, however it reads
  the markup around it. Crafted CSS or an SVG animation can still hide a reference, and only the
  content policy keeps that one from being fetched from the web.
- That a hidden reference can't name a local file outside the note's folder, such as another note's
  picture.
- That the subject, sender, recipients and date come first in the note, and are never markup. A
  sender's style sheet can still hide or cover them.
- Splitting a mailbox, and that each folder holds what exporting its message alone gives.
- Which messages are copies. A fingerprint is a SHA-256 digest of the ID and of all that the note is
  made from, apart from line endings and some white space.
- The days and subjects in folders' names, the order and the marks in the index, and the rest of a
  mailbox's report. Memory was measured by hand.
- That the content policy comes before anything of the sender's that could load or run, allows
  local pictures, and allows no scripts or forms. The tests read it by the standard's rules.
- That no `<link>` keeps an address outside the note's folder.
- That the note links to each attachment.
- That names differ by more than case, have no marks that reverse text, and are short enough for
  a disk.
- That the folder holds exactly the note's files, and that only their owner can read them.
- That the folder appears whole or not at all, and replaces nothing, through a kill, a power loss,
  a failing disk or two exports at once.
- `--open`, with a stand-in for the desktop. No test displays a note in a real browser.
