// Names the messages of a mailbox, and remembers what the index and the report say about each.
import time
import unicode
import zone
import ./fingerprint { Fingerprint }
import ./message { Message }
import ./names { Names, is_safe }
import ./note { Note }

// A field may be as long as its message, and these are kept until the whole mailbox is saved.
const max_field_bytes = 2000

pub data Entry {
  folder: Text,
  identity: Fingerprint?,
  day: time.Date?,
  sender: Text,
  subject: Text,
  is_damaged: Bool,
  has_missing_images: Bool,
  has_outside_images: Bool,
}

// A copy that was skipped: its place in the mailbox, from 1, and the folder of its note.
pub data Duplicate { place: Int, folder: Text }

// The lists are in mailbox order.
pub type Catalog {
  pub readonly notes: List<Entry> = [],
  pub readonly unreadable: List<Text> = [],  // the file that each such message is kept in
  pub readonly duplicates: List<Duplicate> = [],
  originals: Map<Fingerprint, Size> = Map(),  // where each one's entry is in `notes`
  names: Names,
}
  // No folder is hidden, outside the mailbox's own or shared by two notes.
  claim every entry in @notes { is_safe(entry.folder) }
  claim every i in 0..@notes.size, j in 0..i { @notes[i].folder != @notes[j].folder }
  claim every entry in @notes { @names.is_taken(entry.folder) }

  // No message has two notes.
  claim every i in 0..@notes.size, j in 0..i {
    @notes[i].identity is none or @notes[i].identity != @notes[j].identity
  }

  // `originals` finds every note that has a fingerprint, and finds nothing else.
  claim every known, at in @originals { at < @notes.size and @notes[at].identity == known }
  claim every at, entry in @notes {
    if entry.identity is some(known) { @originals.get(known) == at }
  }

pub fn Catalog.new() -> Catalog { Catalog { names: Names.new() } }

pub fn Catalog.message_count(self) -> Int { @notes.size + @unreadable.size + @duplicates.size }

pub spec fn Catalog.has_note_for(self, identity: Fingerprint?) -> Bool {
  identity is not none and any entry in @notes { entry.identity == identity }
}

// Whether the latest message is listed as a copy, with the folder of a note that has `identity`.
pub spec fn Catalog.ends_with_copy_of(self, identity: Fingerprint?) -> Bool {
  identity is not none
    and @duplicates.last() is some(latest)
    and latest.place == @message_count()
    and any entry in @notes { entry.identity == identity and entry.folder == latest.folder }
}

// Adds the mailbox's next message if it's a copy of one that has a note, and returns whether it is.
pub fn Catalog.add_if_duplicate(edit self, identity: Fingerprint?) -> Bool {
  claim result == (old self).has_note_for(identity)
  claim if result { @ends_with_copy_of(identity) }
  claim @duplicates.starts_with(old @duplicates)
  claim @duplicates.size == old @duplicates.size + if result { 1 } else { 0 }
  claim @notes == old @notes and @unreadable == old @unreadable

  known = identity else return false
  original = @originals.get(known) else return false
  @duplicates.push(Duplicate { place: @message_count() + 1, folder: @notes[original].folder })
  true
}

// Adds the mailbox's next message, and returns the name of its note's folder.
pub fn Catalog.add_note(edit self, mail: Message, identity: Fingerprint?, exported: Note) -> Text {
  proved require not @has_note_for(identity)
  claim @notes.size == old @notes.size + 1 and @notes.starts_with(old @notes)
  claim @notes[@notes.size - 1].folder == result and @notes[@notes.size - 1].identity == identity
  claim @unreadable == old @unreadable and @duplicates == old @duplicates

  day = day_of(mail.date else "")
  words = on_one_line(mail.subject else "")
  subject = if words.is_empty() { "no subject" } else { words }
  folder = @names.reserve_folder("{day_text(day)} {subject}")
  placeholders = exported.links.placeholders
  if identity is some(known) { @originals[known] = @notes.size }
  @notes.push(Entry {
    folder,
    identity,
    day,
    sender: shortened(on_one_line(mail.sender else "")),
    subject: shortened(subject),
    is_damaged: exported.is_damaged,
    has_missing_images: placeholders.any(placeholder => placeholder.absence != :outside),
    has_outside_images: placeholders.any(placeholder => placeholder.absence == :outside),
  })

  folder
}

// Adds the mailbox's next message, and returns the name of the file to keep it in.
pub fn Catalog.add_unreadable(edit self) -> Text {
  claim @unreadable == old @unreadable + [result]
  claim @notes == old @notes and @duplicates == old @duplicates

  name = "unreadable-{@message_count() + 1}.eml"
  @unreadable.push(name)
  name
}

pub fn day_text(day: time.Date?) -> Text {
  if day is some(date) { "{date}" } else { "undated" }
}

fn day_of(field: Str) -> time.Date? {
  // The library would move a leap second to the next day.
  parsed = try zone.parse_email_date(field.replace(":59:60", ":59:59"))
  parsed.local_time().date
}

fn on_one_line(field: Str) -> Text { unicode.words(field).join(" ") }

fn shortened(field: Str) -> Text {
  if field.size <= max_field_bytes { field } else { "{field.first_bytes(max_field_bytes)}…" }
}
