# Notes

## Open questions
- **Does "every image reference" include pictures on the web?** It's taken to, since the note has to
  display offline. They aren't fetched: each gets a placeholder, and the report gives its address.
  So a newsletter that keeps all its pictures on the web is exported without them.
- **Which side loses its brackets, and which has its escapes decoded?** This follows RFC 2392: the
  Content-ID loses its brackets, and the reference is decoded, once. So `cid:a%40b` matches `<a@b>`
  but not `<a%40b>`, and `cid:<a@b>` doesn't match `<a@b>`.

## Rules that must always hold
1. My note has no broken pictures. Every image reference in it names a file saved beside it, or a
   placeholder that the report lists.
2. I never see the wrong picture. A cid: reference matches a part's Content-ID after angle brackets
   are removed and percent-escapes are decoded, and it matches nothing else.
3. A sender can't hide a file or put one outside the note's folder. Saved names never contain a
   slash or a control character, never start with a dot, and are distinct within a note.
4. No picture is lost or doubled. Every image part is saved exactly once, whether or not anything
   refers to it.
5. An export never overwrites my files, and never leaves half a note.
