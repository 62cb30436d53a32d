// Tells the user what the note lacks, and what it has besides its pictures.
import printf
import ./folder
import ./links { Absence, Links }

pub fn write(linked: Links) -> Text {
  shown = linked.parts.count(part => not part.is_attachment())
  var report = "Saved {folder.page_name} with {shown.with_noun("inline image", "inline images")}.\n"
  for absence in Absence.all {
    stand_ins = linked.placeholders.filter(placeholder => placeholder.absence == absence)
    lines = stand_ins.map(placeholder => "{placeholder.name} stands for \"{placeholder.address}\"")
    report.add(section(heading(absence), lines))
  }

  var unreferenced = List<Text>(), others = List<Text>()
  for part in linked.parts {
    if part.is_image and part.usage == :unreferenced {
      unreferenced.push(part.name)
    } else if part.is_attachment() {
      others.push(part.name)
    }
  }

  report.add(section("Images that nothing refers to, kept as attachments", unreferenced))
  report.add(section("Other attachments", others))
  report
}

table heading(absence: Absence) -> Str {
  :no_such_part => "References to parts that the message doesn't have"
  :outside      => "Images from outside the message, which weren't fetched"
}

// The sender wrote some of each line, so it mustn't be able to add lines or control a terminal.
fn section(title: Str, lines: [Text]) -> Text {
  if lines.is_empty() { return "" }
  "\n{title}:\n" + lines.map(line => "  {printf.replace_control_chars(line)}\n").join("")
}
