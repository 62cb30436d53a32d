# mailnote

Exports an HTML mail message as a local note that displays offline. It saves each inline image
beside the note, points the `cid:` references at those files, and reports what's missing.

    stet build -o tmp/mailnote
    tmp/mailnote examples/soup.eml tmp/soup

That prints this report:

    Saved note.html with 1 inline image.

    References to parts that the message doesn't have:
      missing-1.svg stands for "cid:bowl@example.com"

    Images from outside the message, which weren't fetched:
      missing-2.svg stands for "https://example.com/opened.gif"

    Images that nothing refers to, kept as attachments:
      basil.png

The folder then holds `note.html`, `report.txt`, the images, the placeholders and any other
attachments. The attachments are linked from the end of the note.

The command is `mailnote [--open] MESSAGE FOLDER`. MESSAGE is a file with one message, or `-` for
standard input. FOLDER has to be new or empty, and its parent has to exist. `--open` shows the
note in your browser, by `xdg-open`, or `open` on a Mac.

| Exit code | Meaning |
|-|-|
| 0 | The note is saved. The report may still list missing images. |
| 1 | The note is saved, but the message is damaged. The report says how. |
| 2 | The command line is wrong, or the message can't be read. Nothing is saved. |
| 3 | The note can't be saved, or its report can't be printed. |
| 4 | The note is saved, but `--open` failed. |

## What's proved

The proofs are about the list of files that's worked out for a note, before it's written.

- Each image reference that's found is given the name of a file in that list. The exception is an
  empty background, which asks for no image.
- A `cid:` reference is given the file of a part whose Content-ID, without its angle brackets,
  equals the reference with its escapes decoded. If there's no such part, it's given a placeholder
  that's recorded with that address.
- No name has a slash or a control character, or starts with a dot. No two are equal, and none is
  `note.html` or `report.txt`.
- Each part that's found has one file of its own, with its contents, whatever refers to it.

## What's only tested

- Finding and decoding the message's parts and their Content-ID fields.
- Finding the references in HTML and CSS, and writing the new names into them.
- That the report lists every placeholder and attachment.
- That names differ by more than case, and are short enough for a disk.
- That the folder appears whole or not at all, and replaces nothing, through a kill, a power loss,
  a failing disk or two exports at once.
- `--open`, with a stand-in for the desktop. No test displays a note in a real browser.
