# mailnote

mailnote is for keeping newsletters, recipes and receipts when you leave a mail program. It turns a
message, or a whole mailbox, into notes: web pages in ordinary folders, which display offline. It
saves each inline picture beside its note, and points the message's `cid:` references at those
files. A picture that's missing or on the web gets a placeholder, and a report lists it. Nothing is
ever fetched.

Build it from the top of this project, where the examples below also run:

    stet build -o tmp/mailnote

## Exporting a message

Run `mailnote [--open] MESSAGE FOLDER`. MESSAGE is a file with one message, or `-` for standard
input. FOLDER has to be new or empty, and its parent has to exist. `--open` shows the note in your
browser, by `xdg-open`, or `open` on a Mac. For example:

    tmp/mailnote examples/soup.eml tmp/soup

That prints this report:

    Saved note.html with 1 inline image.

    References to parts that the message doesn't have:
      missing-1.svg stands for "cid:bowl@example.com"

    Images from outside the message, which weren't fetched:
      missing-2.svg stands for "https://example.com/opened.gif"

    Images that nothing refers to, kept as attachments:
      basil.png

The folder then holds `note.html`, `report.txt`, the images, the placeholders and any other
attachments. The note begins with the message's Subject, From, To and Date. It ends with links to
the attachments, which include any pictures that nothing refers to.

## Exporting a mailbox

Run `mailnote [--open] --mailbox MAILBOX FOLDER`. MAILBOX is an mbox file, as Thunderbird or Gmail
writes, or `-` for standard input. For example:

    tmp/mailnote --mailbox examples/inbox.mbox tmp/inbox

That prints this report:

    Saved 2 notes from 3 messages.

    Notes with missing images:
      2027-01-05 Leek soup

    Duplicates that were skipped:
      message 3 is a copy of 2027-01-04 Your receipt

Each message gets a folder, such as `2027-01-04 Your receipt`, which holds exactly what exporting it
alone gives. If the Nth message would be refused alone, it's kept whole as `unreadable-N.eml`.
`index.html` links to all of those, newest first, and is the page that `--open` shows. `report.txt`
has the report, which lists what's unreadable, damaged, missing an image or skipped.

A message that's in the mailbox several times is exported once, from its first copy. Copies have the
same Message-ID and say the same, whatever header fields a server or a mail program added. A message
gets its own note if it has no ID, or if its Subject, From, To, Date, text or files differ from
those of the earlier one with its ID.

## Exit codes

| Exit code | Meaning |
|-|-|
| 0 | It's saved. The report may still list missing images. |
| 1 | It's saved, but a message is damaged, or one in the mailbox can't be read. The report says more. |
| 2 | The command line is wrong, the file can't be read, or it's a mailbox of several messages and `--mailbox` wasn't given. Nothing is saved. |
| 3 | It can't be saved, or its report can't be printed. |
| 4 | It's saved, but `--open` failed. |

## Limits

**Memory.** Messages are exported one at a time, and one can take many times its size. 19 MB of
dense HTML takes about 460 MB. A mailbox also takes a little for each message until the export ends,
so 100,000 one-line messages take 145 MB, though 3,000 messages that fill 3.8 GB take only 15 MB.

**Text that isn't kept.** Only one version of a multipart/alternative's text is kept: the last in
HTML, or else the last in plain text. That's so even if it's empty, or is only a footer that a
filter added, and there's no warning. A message's Cc is in no file of its note. Text before a
multipart's first boundary, or after an inner multipart's last, isn't kept either.

**Character sets.** Text in a character set that isn't known is reported as damage, unless it's
valid UTF-8 or its HTML names one that is. Text that names no character set, or only US-ASCII, is
guessed to be UTF-8 or Windows-1252 with no warning, so it may be garbled even with exit code 0.

**Content-IDs.** A Content-ID that isn't ASCII may be mismatched if the text is in Latin-1, or
another such character set. A reference may then show the wrong picture, or be reported as missing.

**Pictures with no type.** A picture that's sent with no name, and with no type or as plain text, is
found if it's a PNG, JPEG, GIF or WebP. One in another format may be read as text, and not saved.

**Parts that aren't pictures.** A part is never an image if its type is text/x-moz-deleted, or if it
begins, after any white space, with `%PDF`, `<html` or `<!doctype html`, in any case. A picture or a
background that names it gets a placeholder, which the report lists. Nothing else is checked, so a
note can still have a broken picture with no warning. That happens with a corrupt image, a ZIP file,
an error page that begins another way, even with a byte order mark, or a `data:` address that holds
one. Such a part of an attached message is only in that message's file, and a reference to it is
reported as one to a part that the message doesn't have.

**File names.** A file can lose its name, or some of it. A name that has a control character other
than a tab counts as no name, so the file is saved as `attachment`, or as `image.png` if it's a PNG.
`.receipt` is saved as `unnamed.receipt`. What comes before a slash is dropped, so
`Invoice 01/2027.pdf` is saved as `2027.pdf`.

**Uuencoded files.** A block from `begin` to `end` in a plain text is saved as a file. It also stays
in the note if any of its lines is shorter than its first character promises. So a real file whose
lines lost their last spaces is shown as text too, and words that look like a block still give a
meaningless file. Words in which no line is short are only in that file. A plain version that isn't
shown, because the message has HTML, adds no block to the note.

A short line can also be reported as damage, if the block's data has backquotes.

A message is refused if a plain text's header, counted once for each line that may begin a block, is
over 100 times that text's size with its header. Any line that starts with `begin`, a space and a
digit counts. So a log with a long header and many lines like `begin 00:01` is refused.

**Finding a mailbox's messages.** A message follows a line that begins `From `, after any byte order
mark. The line needs either one sender and a whole date, or else any words with a weekday, month,
day and time in a row, as in `Tue Jan 5 10:00`, and a header field on the next line. Weekdays and
months have to be in English, with three letters. Prose that fits this begins a message too, unless
the mailbox quoted it with `>`.

A message whose `From ` line is missed gets no note of its own, and isn't counted. It's read as the
end of the message before it:

- After a multipart message, it ends that note's text, as plain text. So does anything else that
  follows the outermost closing boundary, such as a mailing list's footer. It isn't decoded, so its
  pictures and any encoded text aren't readable there.
- After a message of one part, it's part of that text or file. In HTML, something that was left
  open, such as a comment, may hide it, so that it's only in the note's source. If it would be left
  out, or follows Base64, that note is reported as damaged.

**Copies.** A copy gets its own note if a space was added after a comma in To, or if its text has
`=0D` and its line endings differ. What a note doesn't keep isn't compared, so two messages with one
ID are copies if they differ only in Cc, or in a version of the text that isn't kept.

**Crafted mail.** Crafted CSS or an SVG animation can hide a reference, and only the note's content
policy keeps that one from being fetched from the web. A sender's style sheet can hide or cover the
Subject, From, To and Date.

**Interruptions.** An export that's interrupted may leave a hidden `.partial-tree-of-FOLDER` beside
FOLDER. The next export to FOLDER removes it.

## What's proved

The proofs cover the messages, parts and references that the program finds. Finding them is only
tested, so the proofs don't rule out losing one that it misses. Nothing is proved about a note's
text. Below, a file is "saved" if the program asks for it to be written, in an export that reads and
writes without failing. That its bytes reach the disk is only tested, and so are the exit codes.

In a note:

- A `cid:` reference gets the file of a part whose Content-ID, without its angle brackets, equals
  the reference with its escapes decoded. If no part matches, it gets a placeholder. That holds of
  the Content-ID as it was read, which may not be as it was sent if it isn't ASCII.
- If several parts match, it gets one in the nearest multipart/related around the HTML that has any,
  or else the first that was found. A multipart/related's own parts come before those of one that's
  nested in it. Working out which are around each part, and in what order, is only tested.
- If the part that a picture or a background would get is one that's never an image, it gets a
  placeholder instead. Links, frames and objects get the file. Which parts those are is only tested.
- Reading a Content-ID drops nothing but one pair of angle brackets, and the space and comments
  outside them.
- An image that isn't a `cid:` reference never gets a part's file. It gets the picture in its
  `data:` address, or else a placeholder. An empty background is left alone. Which addresses are
  images, and how a `data:` address is decoded, are only tested.
- A reference's new address names just the file that it got, whatever characters that name has.
- The report lists every placeholder and the address that it stands for. A damaged `data:` address,
  or one with unprintable characters, may not be given exactly.
- The report lists every part, except the images that the HTML uses as a picture or a background.
  Its headings, and what it says about damage, are only tested.
- No file's name has a slash or a control character, or starts with a dot. No two are the same, and
  no other file takes the name `note.html` or `report.txt`.
- Each part has one file of its own, with its contents, whether or not anything refers to it.
- The page, the report, the parts, the `data:` pictures and the placeholders are all saved, and
  nothing else is.

In a mailbox:

- Unless it's skipped as a copy, each message is saved once: as a note that's made from it alone, or
  whole if it can't be read. Which messages can't be read is only tested.
- Messages are compared by a fingerprint of their ID and contents. No two notes have the same one,
  and a message is skipped only if an earlier note has its fingerprint. That copies get the same
  fingerprint, and different messages don't, is only tested, and so is finding the ID.
- `report.txt` lists each unreadable message, and each skipped copy with its place and its note's
  folder.
- No note's folder has a name with a slash or a control character, or that starts with a dot. No
  two notes have the same folder.
- The index leaves out no note and no unreadable message. What it shows for each, and where that
  links, are only tested.

Apart from starting the browser, the command changes the disk only by asking Stet's library to save
FOLDER, and never asks it to replace what's there.

## What's only tested

Tests check the following, but nothing proves it. No test displays a note in a real browser, and
memory was measured by hand.

In a note:

- The message's text, its parts and their Content-ID fields are found and decoded, however they're
  nested. That includes which parts are images, and which multipart/related each is in.
- The message's own parts are found before those of attached messages, and an ID with comments
  around it is still matched.
- The references in HTML and CSS are found, and the new addresses are written into them.
- Every start tag that a browser could find in the note has been rewritten, however it reads the
  markup around it.
- A hidden reference can't name a local file outside the note's folder, such as another note's
  picture. No `<link>` keeps an address outside that folder.
- The content policy comes before anything of the sender's that could load or run. It allows local
  pictures, and no scripts or forms. The tests read it by the standard's rules.
- The Subject, From, To and Date come first in the note, and are never markup.
- A uuencoded block with a short line stays in the note, and what follows a tag such as `<script/>`
  is shown.
- The note links to each attachment.
- Names differ by more than case, have no marks that reverse text, and are short enough for a disk.

In a mailbox:

- The mailbox is split into its messages, and each folder holds what exporting its message alone
  gives.
- A message whose `From ` line is missed is in a saved file, or else a note is reported as damaged.
- Copies get the same fingerprint, and different messages don't, within the limits above. A
  fingerprint is a SHA-256 digest of the ID and of all that the note is made from, apart from line
  endings, some white space and a last `</div>` in HTML.
- Folders are named by the right day and subject. The index has the right order and marks, and the
  rest of the report is right.

On the disk and the desktop:

- The folder holds exactly the note's files, and only their owner can read them.
- The folder appears whole or not at all, and replaces nothing, through a kill, a power loss, a
  failing disk or two exports at once.
- `--open` hands the page to a stand-in for the desktop.

## Working on it

`stet prove` checks what's proved, and `stet test --scripts` runs the tests. SPEC.md is the owner's
brief, and NOTES.md has the rules that aren't given here.

Each file in src/ begins by saying what it does. Start at main.stet, which does the reading and
writing. message.stet reads one message, note.stet decides what its folder holds, and mbox.stet
splits a mailbox.
