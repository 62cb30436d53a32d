# Notes

## Open questions
- **Should a part that's never an image be saved if it's in an attached message?** It isn't, since
  only images are taken out of one, and it's still in that message's file. So a reference that names
  it is listed with those to parts that the message doesn't have. It never gets a later image with
  that ID.

## Rules that must always hold
"Limits" in README.md says where the program still falls short of these.

1. My note has no broken pictures. Every image reference in it names a file saved beside it, or a
   placeholder that the report lists.
2. I never see the wrong picture, or one from another message of the mailbox. A cid: reference
   matches a part's Content-ID after angle brackets are removed and percent-escapes are decoded, and
   it matches nothing else. The exception is an ID that isn't ASCII, with text such as Latin-1.
3. A sender can't hide a file or a folder, or put one outside the folder that it belongs in. Saved
   names never contain a slash or a control character, and never start with a dot. No two files of a
   note share a name, and no two notes share a folder.
4. No picture is lost or doubled. Every image part is saved exactly once, whether or not anything
   refers to it, and even if the sender gave it no type.
5. An export never overwrites my files, and never leaves half a note or half a mailbox.
6. No `<link>` in my note names anything outside its folder, whatever its `rel`.
7. Every message in my mailbox is saved exactly once, as a note that the index links to or as an
   unreadable message that the report lists. None vanishes without a warning: one whose `From ` line
   isn't recognized is saved as the end of the message before it, or else that one is reported as
   damaged.
8. A message that was delivered twice gets one note, which never stands for a different message.
   Every copy that's skipped is in the report, with that note. The exceptions are a copy with a
   space added after a comma in To, and one with `=0D` in its text whose line endings differ. Each
   gets its own note.

## Other rules
These add to SPEC.md and README.md.

### Matching references
- Matching follows RFC 2392, so the reference is decoded once, and the Content-ID isn't. `cid:a%40b`
  matches `<a@b>` but not `<a%40b>`, and `cid:<a@b>` doesn't match `<a@b>`. IDs are case-sensitive,
  though `cid:` itself isn't. A `#` or a `?` is part of the ID, and so is a `%` that doesn't begin
  an escape. Space around an address and line breaks in it are ignored. If a Content-ID has anything
  but space and comments outside its brackets, the whole field is the ID.
- Of the parts with one ID in a multipart/related, its own come first, and then those of each that's
  nested in it, in order and by the same rule. If none around the HTML has the ID, the part that
  wins may be another body's.
- A reference can't match a part's Content-Location, or the Content-ID of a whole multipart. It gets
  a placeholder, and those pictures are attachments. Nor can it match the note's own text, unless
  the sender gave that a file name. Then it's saved as an attachment too.
- References are looked for in attributes that hold addresses, in `srcset` and in CSS. Those in
  text, `alt` and comments are left alone, and so are references to the page's own elements, such as
  `url(#fade)`. That goes for a comment that only Outlook shows too, so a picture that only it uses
  is an attachment.
- Links to the web that I click are kept. A link to a missing `cid:` part goes to a placeholder.
- A missing background's placeholder is transparent. In a `srcset`, a placeholder is left out if the
  picture has another address, but the report still lists it.

### The note's markup
- The note is UTF-8, and its title is the subject. It tells the browser to load nothing but local
  pictures, so linked style sheets and fonts aren't used. `<base href>`, `<meta charset>`,
  `<meta http-equiv>` and `<iframe srcdoc>` lose those attributes.
- The heading has whichever of its four fields the message has, decoded. Of a field that's repeated,
  it shows the first.
- A `<` before a letter is escaped unless it begins a tag, even in a comment or a value. Text that
  has one is dropped if it's never shown, as in a script. A `<plaintext>` becomes a `<pre>`.
- An element whose contents a browser doesn't read as markup is empty if its tag closes itself, as
  `<script src="x"/>` does. That includes `<noscript/>`. What follows is shown, even if an end tag
  comes later. The slash in `<script src=x/>` is part of the address, and closes nothing.
- A style sheet in SVG ends at the first tag inside it, and may lose its `<!-- -->` comments.
- An address that may lead out of the folder is disabled, and the report doesn't list it:
  - A `<link>` loses any such address, and its `imagesrcset`. An icon is a picture, so it gets a
    placeholder instead.
  - CSS that isn't given a file or a placeholder, such as a font's, gets a `#` before any address
    that may name a local file outside the folder. So does an `image-set` that has anything but
    addresses, types and resolutions, such as a `var()`.
  - An SVG `<use>`, paint, filter, clip, marker or animation loses an address that may name such a
    file.

### The note's text
- A message with no HTML is exported from its plain text. Several bodies are joined in order. If
  none is HTML, an HTML attachment that has no file name is added to them.
- Whatever follows a multipart message's outermost closing boundary, or the `end` line of a message
  that's uuencoded as a whole, is the last of the note's text, unless it's only white space. It's
  read as UTF-8 or Windows-1252, and counts when copies are compared.
- A uuencoded line is short if it has fewer than four characters for each three bytes, or part of
  three, that it promises.

### Files
- A part is an image if its type or its name says so. PNG, JPEG, GIF, WebP and SVG are also known by
  their contents, unless the file has a name and a specific type that isn't an image's.
- A picture with no name, whose type is missing or text/plain, is found by how it begins and by a
  zero byte, so words that only begin with "GIF89a" aren't one. Wherever it stands, it's then like
  any other image, and adds nothing to the note's text. An untyped BMP, TIFF or SVG that stands
  where text does is read as text. An untyped picture that has a name is saved, but may be printed
  in the note too, if it comes first.
- A part that's never an image is named as any part is, and listed under "Other attachments". A
  picture or a background that names it never gets another part with that ID, and is listed under
  "References to parts that aren't pictures".
- Every part is an attachment, such as a PDF receipt or an image that the HTML only links to or puts
  in a frame or an object, except an image that's used as a picture or a background. That one isn't
  linked even if a browser may not display it, as in a `<noscript>`, a hidden element or a `2x`
  version of a missing picture. A hidden element that's left open hides the list of attachments too,
  though the report still has it.
- An attached message is kept whole as an attachment, and its images are also saved as files.
  Attachments are saved as they came: the references in them aren't rewritten.
- A picture in a `data:` address is saved as a file too, named `embedded`.
- A file keeps the sender's name where it can, without any folders or drive letter. A tab becomes a
  space, and unsafe characters that aren't control characters become `_`. Leading dots are dropped,
  unless only an extension follows. A stem is cut at 120 bytes, a picture in a known format gets a
  picture's extension, and names that differ only in case are numbered, as in `logo-2.png`.
- A new folder can be read only by its owner, as a note's files can. An empty folder that was
  already there keeps its permissions. FOLDER can't be written as `.`.
- Encoded messages that are nested in each other may take their size in memory at each level.

### Damage
- Broken MIME structure or encoding, an empty image, and parts nested over 100 deep count as damage.
  An attached message's own structure may be broken with no warning, as a bounce's often is.
- Text in a character set that isn't known is still saved, as it was guessed, and the report gives
  the name. `unknown-8bit`, `unknown` and `x-unknown` are such names. Only a `<meta>` that names a
  known one makes up for that, and not one in the body, a byte order mark or an XML declaration. Any
  other guess is damage only if some bytes can't be read.
- A short uuencoded line isn't damage in itself, since it may only have lost its last spaces. It can
  be in a block whose data has backquotes, which stand in for spaces.
- It's damage if HTML that's dropped, as in a script, has a line that begins `From ` and is followed
  by a header field. That may be a message whose `From ` line wasn't recognized.

### Splitting a mailbox
- Each message follows a `From ` line, whatever a Content-Length says. It loses that line, one empty
  line at its end, and one `>` from each line that begins `>From `, `>>From ` and so on. Messages
  that are flagged as deleted are exported too, and an empty one is kept as unreadable.
- A `From ` line's whole date is a weekday, month, day, time and year in any order, and maybe a
  zone. A date "in a row" has the first four in that order, and the field after it needs a letter in
  its name, and can't be a web address. So "From 10:00 on 4 January 2027" and "From ann@example.com"
  are prose, and a file that begins with one isn't a mailbox.
- Some versions of Thunderbird write just `From ` or `From -`, which counts if a field follows that
  has a space after its colon, and only letters, digits and `-` in its name.
- Without `--mailbox`, one message after a `From ` line is exported as it's written, and keeps its
  `>`.

### Copies
- Texts, files and damage are compared once they're decoded. Copies may differ in the kind and
  amount of white space between the words of Subject, From, To and Date. They may differ by CR LF
  for LF, and in white space at the very end, in a text or a file that has no zero byte. In HTML,
  they may differ by one last `</div>`, or a `&#13;` that ends a line. Anything else makes another
  message, even a mailing list's footer or a filter's change to the subject.
- A Message-ID is its first such field, whole. It's case-sensitive, and space around it is ignored.
  A message with an empty one or `<>` is never a copy, and nor is one that can't be read.
- A skipped copy gets no folder, name or row in the index, and isn't a failure. It counts as a
  message, and has a place, but the report's other sections and its last count take each note once.

### A mailbox's folders, index and report
- A folder is named by day and subject. The day is the Date's, in its own time zone, or `undated`.
  The subject is trimmed, each run of white space becomes one space, and an empty one is
  `no subject`. Unsafe characters become `_`. The name is cut to 120 bytes, between characters, and
  loses its last dots and spaces. If it's taken, ignoring case and how accents are stored, it gets
  the first free of `-2`, `-3` and so on at its very end, in mailbox order.
- The index gives each note's day, sender and subject, and marks those that are damaged or have
  missing images. Ties keep mailbox order, undated notes are last, and unreadable messages follow.
  It cuts a sender or a subject at 2,000 bytes, to bound memory, though the note shows them whole.
  It runs and fetches nothing, and works when FOLDER is moved.
- The report lists the unreadable messages, the damaged notes, those with missing images and the
  skipped copies, each in mailbox order, and counts the notes with images that weren't fetched. A
  note has missing images if it has a placeholder for anything but an image from outside. A count
  has commas, as in "2,000 notes", but a place, which starts from 1, doesn't.
