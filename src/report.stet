// Tells the user what a note or a mailbox lacks, and what a note has besides its pictures.
import printf
import unicode
import ./catalog { Catalog, Duplicate }
import ./folder
import ./links { Absence, Links, Placeholder, SavedPart }

// Whether `report` lists each placeholder with its address, and each part that isn't shown.
pub spec fn lists_all(report: [u8], linked: Links) -> Bool {
  lists_placeholders(report, linked.placeholders) and lists_attachments(report, linked.parts)
}

spec fn lists_placeholders(report: [u8], placeholders: [Placeholder]) -> Bool {
  every placeholder in placeholders { has_entry(report, entry_for(placeholder)) }
}

spec fn lists_attachments(report: [u8], parts: [SavedPart]) -> Bool {
  every part in parts {
    if part.kind != :image or part.usage != :shown { has_entry(report, part.name.bytes + ['\n']) }
  }
}

// Whether `report` has an indented line that begins with `start`.
spec fn has_entry(report: [u8], start: [u8]) -> Bool {
  opaque
  report.contains("\n  ".bytes + start)
}

// How a placeholder's entry begins. Only a damaged or unprintable address may be left out.
spec fn entry_for(placeholder: Placeholder) -> [u8] {
  start = placeholder.name.bytes + ` stands for "`.bytes
  is_printable = not placeholder.address.chars.remaining().any(c => c.is_unsafe_to_print())
  if placeholder.absence == :unreadable or not is_printable { return start }
  start + placeholder.address.bytes + ['"', '\n']
}

pub fn write(linked: Links, damage: [Text]) -> Text {
  claim lists_all(result, linked)

  shown = linked.parts.count(part => not part.is_attachment()) + linked.extracted.size
  var report = "Saved {folder.page_name} with {shown.with_noun("inline image", "inline images")}.\n"
  problems = damage.map(problem => printable(problem))
  add_section(edit report, "The message is damaged, so the note may be incomplete", problems)
  add_placeholders(edit report, linked.placeholders)
  add_attachments(edit report, linked.parts)
  report
}

// Whether `report` lists each unreadable message, and each note that's damaged or lacks an image.
pub spec fn lists_problems(report: [u8], listed: Catalog) -> Bool {
  (every name in listed.unreadable { has_entry(report, name.bytes + ['\n']) })
    and every entry in listed.notes {
      if entry.is_damaged or entry.has_missing_images {
        has_entry(report, entry.folder.bytes + ['\n'])
      }
    }
}

// Whether `report` lists each skipped copy, with its place and its note's folder.
pub spec fn lists_duplicates(report: [u8], listed: Catalog) -> Bool {
  every duplicate in listed.duplicates {
    has_entry(report, describe_copy(duplicate).bytes + ['\n'])
  }
}

pub fn write_for_mailbox(listed: Catalog) -> Text {
  claim lists_problems(result, listed)
  claim lists_duplicates(result, listed)

  notes = listed.notes
  damaged = notes.filter(entry => entry.is_damaged).map(entry => entry.folder)
  incomplete = notes.filter(entry => entry.has_missing_images).map(entry => entry.folder)
  skipped = listed.duplicates.map(duplicate => describe_copy(duplicate))
  unfetched = notes.count(entry => entry.has_outside_images)

  var report =
    "Saved {notes.size.with_noun("note")} from {listed.message_count().with_noun("message")}.\n"
  add_section(edit report, "Messages that can't be read, kept as they came", listed.unreadable)
  add_section(edit report, "Damaged notes", damaged)
  add_section(edit report, "Notes with missing images", incomplete)
  add_section(edit report, "Duplicates that were skipped", skipped)
  if unfetched > 0 {
    report.add("\nNotes with images that weren't fetched: {unfetched.with_commas()}\n")
  }

  report
}

fn describe_copy(duplicate: Duplicate) -> Text {
  claim result.starts_with("message {duplicate.place} ") and result.ends_with(duplicate.folder)

  "message {duplicate.place} is a copy of {duplicate.folder}"
}

fn add_placeholders(edit report: Text, placeholders: [Placeholder]) {
  claim lists_placeholders(report, placeholders)

  for at, absence in Absence.all {
    invariant every placeholder in placeholders {
      if Int(placeholder.absence) < at { has_entry(report, entry_for(placeholder)) }
    }

    stand_ins = placeholders.filter(placeholder => placeholder.absence == absence)
    lines = stand_ins.map(placeholder => describe(placeholder))
    add_section(edit report, heading(absence), lines)
    prove every i, placeholder in stand_ins { has_entry(report, entry_for(placeholder)) } by {
      entry_begins(report, lines[i].bytes + ['\n'], entry_for(placeholder))
    }
  }
}

fn add_attachments(edit report: Text, parts: [SavedPart]) {
  claim report.starts_with(old report)
  claim lists_attachments(report, parts)

  var unreferenced = List<Text>(), others = List<Text>()
  for at, part in parts {
    invariant every done in parts[..at] {
      if done.is_attachment() { unreferenced.has(done.name) or others.has(done.name) }
    }

    if part.kind == :image and part.usage == :unreferenced {
      unreferenced.push(part.name)
    } else if part.is_attachment() {
      others.push(part.name)
    }
  }

  add_section(edit report, "Images that nothing refers to, kept as attachments", unreferenced)
  add_section(edit report, "Other attachments", others)
}

fn describe(placeholder: Placeholder) -> Text {
  claim (result.bytes + ['\n']).starts_with(entry_for(placeholder))

  // A data: address can be megabytes long, and only its start means anything to a reader.
  address = placeholder.address
  quoted = if placeholder.absence == :unreadable { unicode.truncate(address, 60) } else { address }
  "{placeholder.name} stands for \"{printable(quoted)}\""
}

// What the sender wrote mustn't add lines or control a terminal. File names are safe already.
fn printable(text: Str) -> Text { printf.replace_control_chars(text) }

table heading(absence: Absence) -> Str {
  :no_such_part => "References to parts that the message doesn't have"
  :not_picture  => "References to parts that aren't pictures"
  :outside      => "Images from outside the message, which weren't fetched"
  :unreadable   => "Images that are written out in the HTML, but can't be decoded"
}

fn add_section(edit report: Text, title: Str, lines: [Text]) {
  claim report.starts_with(old report)
  claim every line in lines { has_entry(report, line.bytes + ['\n']) }

  if lines.is_empty() { return }
  report.add("\n{title}:\n")
  for line in lines { report.add("  {line}\n") }
}

// Adding to a report loses none of its entries.
proof fn entry_stays(earlier: [u8], report: [u8], start: [u8]) {
  about has_entry(earlier, start), has_entry(report, start)
  claim if report.starts_with(earlier) and has_entry(earlier, start) { has_entry(report, start) }
}

proof fn entry_begins(report: [u8], entry: [u8], start: [u8]) {
  claim if has_entry(report, entry) and entry.starts_with(start) { has_entry(report, start) }
}
