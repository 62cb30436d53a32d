// Tells the user what the note lacks, and what it has besides its pictures.
import printf
import unicode
import ./folder
import ./links { Absence, Links, Placeholder }

pub fn write(linked: Links, damage: [Text]) -> Text {
  shown = linked.parts.count(part => not part.is_attachment()) + linked.extracted.size
  var report = "Saved {folder.page_name} with {shown.with_noun("inline image", "inline images")}.\n"
  report.add(section("The message is damaged, so the note may be incomplete", damage))
  for absence in Absence.all {
    stand_ins = linked.placeholders.filter(placeholder => placeholder.absence == absence)
    lines = stand_ins.map(placeholder => describe(placeholder))
    report.add(section(heading(absence), lines))
  }

  var unreferenced = List<Text>(), others = List<Text>()
  for part in linked.parts {
    if part.is_image and part.usage == :unreferenced {
      unreferenced.push(part.name)
    } else if part.is_attachment() {
      others.push(part.name)
    }
  }

  report.add(section("Images that nothing refers to, kept as attachments", unreferenced))
  report.add(section("Other attachments", others))
  report
}

fn describe(placeholder: Placeholder) -> Text {
  // A data: address can be megabytes long, and only its start means anything to a reader.
  address = placeholder.address
  quoted = if placeholder.absence == :unreadable { unicode.truncate(address, 60) } else { address }
  "{placeholder.name} stands for \"{quoted}\""
}

table heading(absence: Absence) -> Str {
  :no_such_part => "References to parts that the message doesn't have"
  :outside      => "Images from outside the message, which weren't fetched"
  :unreadable   => "Images that are written out in the HTML, but can't be decoded"
}

// The sender wrote some of each line, so it mustn't be able to add lines or control a terminal.
fn section(title: Str, lines: [Text]) -> Text {
  if lines.is_empty() { return "" }
  "\n{title}:\n" + lines.map(line => "  {printf.replace_control_chars(line)}\n").join("")
}
