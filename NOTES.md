# Notes

## Open questions
- **Should a part that's never an image be saved if it's in an attached message?** It isn't, since
  only images are taken out of one, and it's still in that message's file. So a reference that names
  it is listed with those to parts that the message doesn't have. It never gets a later image with
  that ID.

## Rules that must always hold
1. My note has no broken pictures. Every image reference in it names a file saved beside it, or a
   placeholder that the report lists.
2. I never see the wrong picture. A cid: reference matches a part's Content-ID after angle brackets
   are removed and percent-escapes are decoded, and it matches nothing else. The program falls short
   of this for an ID that isn't ASCII, if the text is in a character set such as Latin-1.
3. A sender can't hide a file or put one outside the note's folder. Saved names never contain a
   slash or a control character, never start with a dot, and are distinct within a note.
4. No picture is lost or doubled. Every image part is saved exactly once, whether or not anything
   refers to it, and even if the sender gave it no type.
5. An export never overwrites my files, and never leaves half a note or half a mailbox.
6. No `<link>` in my note names anything outside its folder, whatever its `rel`.
7. Every message in my mailbox is saved exactly once, as a note that the index links to or as an
   unreadable message that the report lists. A note stands for its message's copies too, but never
   for a different message. None vanishes without a warning: one whose `From ` line isn't recognized
   is saved as the end of the message before it, or else that one is reported as damaged.
8. A note never shows a picture from another message of the mailbox.
9. No subject can hide a folder, put one outside FOLDER, or make two notes share one.
10. A message that was delivered twice gets one note. The program falls short of this if a space was
    added after a comma in To, or if the text has `=0D` and its line endings differ.
11. Every copy that's skipped is in the report, with the note that stands for it.

## Other rules
- Pictures on the web aren't fetched. Each gets a placeholder, and the report gives its address.
- Matching follows RFC 2392: the Content-ID loses its brackets, and the reference is decoded, once.
  So `cid:a%40b` matches `<a@b>` but not `<a%40b>`, and `cid:<a@b>` doesn't match `<a@b>`.
- IDs are case-sensitive, though `cid:` itself isn't. A `#` or a `?` is part of the ID, and so is a
  `%` that doesn't begin an escape. Space around an address and line breaks in it are ignored, and
  so are comments around a Content-ID's brackets. If anything else is outside them, the whole field
  is the ID.
- If several parts have one ID, one in the nearest multipart/related around the HTML wins, and then
  one in each around that. In each, its own parts come first, and then those of each that's nested
  in it, in order and by the same rule. Otherwise the first of the message's own parts wins, which
  may be another body's, and then the first in an attached message.
- A reference can't match the Content-ID of a whole multipart, or a part's Content-Location. It gets
  a placeholder, and those pictures are attachments.
- The note's own text isn't a part that a reference can match, unless the sender gave it a file
  name. Then it's saved as an attachment too.
- References are looked for in attributes that hold addresses, in `srcset` and in CSS. Those in
  text, `alt` and comments are left alone, and so are references to the page's own elements, such as
  `url(#fade)`. That goes for a comment that only Outlook shows too, so a picture that only it uses
  is an attachment.
- A picture that an image refers to isn't linked as an attachment, even if a browser may not display
  it, as in a `<noscript>`, a hidden element or a `2x` version of a missing picture. A hidden
  element that's left open hides the list of attachments too, though the report still has it.
- A `<` before a letter is escaped unless it begins a tag, even in a comment or a value. Text that
  has one is dropped if it's never shown, as in a script. A `<plaintext>` becomes a `<pre>`.
- An element whose contents a browser doesn't read as markup is empty if its tag closes itself, as
  `<script src="x"/>` does. That includes `<noscript/>`. What follows is shown, even if an end tag
  comes later. The slash in `<script src=x/>` is part of the address, and closes nothing.
- A style sheet in SVG ends at the first tag inside it, and may lose its `<!-- -->` comments.
- A picture in a `data:` address is saved as a file too, named `embedded`.
- Links to the web that I click are kept. A link to a missing `cid:` part goes to a placeholder.
- A `<link>` loses its `imagesrcset`, and any address that may lead out of the folder. The report
  doesn't list those. An icon is a picture, so it gets a placeholder instead.
- CSS that isn't given a file or a placeholder, such as a font's, gets a `#` before any address that
  may name a local file outside the folder. So does an `image-set` that has anything but addresses,
  types and resolutions, such as a `var()`. An SVG `<use>`, paint, filter, clip, marker or animation
  loses such an address. The report doesn't list any of those.
- A missing background's placeholder is transparent. In a `srcset`, a placeholder is left out if the
  picture has another address, but the report still lists it.
- A part is an image if its type or its name says so. PNG, JPEG, GIF, WebP and SVG are also known by
  their contents, unless the file has a name and a specific type that isn't an image's.
- A part is never an image if its type is text/x-moz-deleted, or if it begins, after any white
  space, with `%PDF`, `<html` or `<!doctype html`, in any case. It's named as any part is, and
  listed under "Other attachments". A picture or a background that names it gets a placeholder,
  never another part with that ID, and the report lists that under "References to parts that aren't
  pictures". Links, frames and objects get the file.
- A part with no name, whose type is missing or text/plain, is an image if it begins as a PNG, JPEG,
  GIF or WebP does and holds a zero byte. Wherever it stands, it's then like any other image, and
  adds nothing to the note's text. Words that only begin with "GIF89a" aren't an image.
- An untyped BMP, TIFF or SVG that stands where text does is read as text, and isn't saved. An
  untyped picture that has a name is saved, but may be printed in the note too, if it comes first.
- Files that aren't images, such as a PDF receipt, are kept as attachments too. So is an image that
  the HTML only links to, or puts in a frame or an object.
- An attached message is kept whole as an attachment, and its images are also saved as files.
  Attachments are saved as they came: the references in them aren't rewritten.
- A message with no HTML is exported from its plain text. Several bodies are joined in order. If
  none is HTML, an HTML attachment that has no file name is added to them. Of a
  multipart/alternative, only the last version with HTML is kept, or else the last with any text.
- Whatever follows a multipart message's outermost closing boundary, or the `end` line of a message
  that's uuencoded as a whole, is the last of the note's text, unless it's only white space. It's
  plain text in UTF-8 or Windows-1252, isn't decoded further, and counts when copies are compared.
- It's damage if HTML that's dropped, as in a script, has a line that begins `From ` and is followed
  by a header field. That may be a message whose `From ` line wasn't recognized.
- The note is UTF-8, and its title is the subject. It tells the browser to run no scripts, send no
  forms and load nothing but local pictures, so linked style sheets and fonts aren't used.
- A note shows whichever of Subject, From, To and Date its message has above its text, decoded and
  never as markup. Of a field that's repeated, it shows the first.
- `<base href>`, `<meta charset>`, `<meta http-equiv>` and `<iframe srcdoc>` lose those attributes.
- A file keeps the sender's name where it can, without any folders or drive letter. A tab becomes a
  space, and a name with any other control character counts as no name. Other unsafe characters
  become `_`. Leading dots are dropped, except that a name that's only an extension gets the stem
  `unnamed`. A stem is cut at 120 bytes, a picture in a known format gets a picture's extension, and
  names that differ only in case are numbered, as in `logo-2.png`.
- A note's files can be read only by their owner, and so can a new folder. An empty folder that was
  already there keeps its permissions. FOLDER can't be written as `.`.
- Broken MIME structure or encoding, an empty image, and parts nested over 100 deep count as damage.
  An attached message's own structure may be broken with no warning, as a bounce's often is.
- It's damage if a text's header names a character set that isn't known, no `<meta>` in its HTML
  names one that is, and the text isn't valid UTF-8. The text is still saved, as it was guessed,
  and the report gives the name. Any other guess is damage only if some bytes can't be read.
- `unknown-8bit`, `unknown` and `x-unknown` are character sets that aren't known. A `<meta>` in the
  body, a byte order mark or an XML declaration doesn't make up for one.
- A block that's uuencoded in a plain text is saved as a file. If any of its lines is shorter than
  its first character promises, at four characters for each three bytes or part of three, the block
  also stays in the text. A short line can be damage if the block's data has backquotes, since it
  can't then have just lost its last spaces.
- A message is refused if a plain text's header, counted once for each line that begins with `begin`,
  a space and a digit, is over 100 times that text's size with its header. If those were uuencoded
  files, they would take too much memory.
- Encoded messages that are nested in each other may take their size in memory at each level.
- In a mailbox, each message follows a `From ` line, whatever a Content-Length says. It loses that
  line, one empty line at its end, and one `>` from each line that begins `>From `, `>>From ` and so
  on. Messages that are flagged as deleted are exported too.
- A `From ` line has one sender and then only a date: a weekday, month, day, time and year in any
  order, and maybe a zone. If a header field follows it directly, it may have any other words, so
  long as it has a weekday, month, day and time in a row, in that order. So "From 10:00 on 4 January
  2027" and "From ann@example.com" are prose, and a file that begins with one isn't a mailbox. A
  byte order mark before any `From ` line is ignored.
- The field after such a line needs a letter in its name, and can't be a web address. Some versions
  of Thunderbird write just `From ` or `From -`, which counts if a field follows that has a space
  after its colon, and only letters, digits and `-` in its name.
- A mailbox's message is exported from its first copy. Later ones get no folder, name or row in the
  index, but count as messages and have places. Skipping one isn't a failure.
- Copies have the same Message-ID, Subject, From, To and Date, and the same text, files and damage
  once they're decoded. Other header fields may differ, and so may the kind and amount of white
  space between the words of those four. So may CR LF for LF, and white space at the very end, in a
  text or a file that has no zero byte. In HTML, so may one last `</div>`, and a `&#13;` that ends a
  line.
- A message that has an earlier one's Message-ID but says something else gets its own note, even if
  a mailing list only added a footer, or a filter changed its subject.
- A Message-ID is its first such field, whole. It's case-sensitive, and space around it is ignored.
  A message with none, an empty one or `<>` is never a copy, and nor is one that can't be read.
- Without `--mailbox`, a mailbox of two or more messages is refused. One message after a `From `
  line is exported as it's written, and keeps its `>`.
- A message's folder holds exactly what exporting it alone gives. One that would be refused alone,
  even an empty one, is kept whole as `unreadable-N.eml`, where N is its place, from 1.
- A folder is named by day and subject. The day is the Date's, in its own time zone, or `undated`.
  The subject is trimmed, each run of white space becomes one space, and an empty one is
  `no subject`. Unsafe characters become `_`. The name is cut to 120 bytes, between characters, and
  loses its last dots and spaces.
- If a folder's name is taken, ignoring case and how accents are stored, it gets the first free of
  `-2`, `-3` and so on at its very end, in mailbox order.
- The index gives each note's day, sender and subject, and marks those that are damaged or have
  missing images. The newest day is first, undated notes are last, and ties keep mailbox order.
  Unreadable messages follow. It runs and fetches nothing, and works when FOLDER is moved.
- The index cuts a sender or a subject at 2,000 bytes, to bound memory. The note shows them whole.
- A mailbox's report lists, in mailbox order, the unreadable messages, the damaged notes, those with
  missing images and the skipped copies, and counts the notes with images that weren't fetched. A
  note has missing images if it has a placeholder for anything but an image from outside.
- The report gives a skipped copy's place and its note's folder. Its other sections and its last
  count take each note once. A count has commas, as in "2,000 notes", but a place doesn't.
