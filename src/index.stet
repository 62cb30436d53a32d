// Writes the page that links to everything that a mailbox was saved as.
import markup
import ./catalog { Catalog, Entry }
import ./folder

pub const name = "index.html"

const head: Html = """
  <!doctype html>
  <meta charset="utf-8">
  <meta http-equiv="Content-Security-Policy" content="default-src 'none'; style-src 'unsafe-inline'">
  <title>Notes</title>
  <style>
    body \{ font: 15px sans-serif }
    th, td \{ padding: 4px 8px; text-align: left; vertical-align: top }
    td:first-child \{ white-space: nowrap }
    td a \{ display: block }
  </style>
  <h1>Notes</h1>
  <table>
  <tr><th>Day</th><th>From</th><th>Subject</th><th></th></tr>

  """

// Whether `page` has the row of each note, and the item of each unreadable message.
pub spec fn links_all(page: [u8], listed: Catalog) -> Bool {
  (every entry in listed.notes { page.contains(row(entry).text()) })
    and every file in listed.unreadable { page.contains(item(file).text()) }
}

pub fn write(listed: Catalog) -> Text {
  claim links_all(result, listed)

  var page = copy head.text()
  add_each(edit page, newest_first(listed.notes).map(entry => row(entry)))
  page.add("</table>\n")
  if listed.unreadable.is_empty() { return page }

  page.add("<h2>Messages that can't be read, kept as they came</h2>\n<ul>\n")
  add_each(edit page, listed.unreadable.map(file => item(file)))
  page + "</ul>\n"
}

fn add_each(edit page: Text, pieces: [Html]) {
  claim page.starts_with(old page)
  claim every piece in pieces { page.contains(piece.text()) }

  for piece in pieces { page.add(piece.text()) }
}

// Undated notes come last, and ties stay in their order.
fn newest_first(notes: [Entry]) -> List<Entry> {
  notes.sorted_by(entry => match entry.day {
    some(day) => (0, -day.day_number())
    none => (1, 0)
  })
}

fn row(entry: Entry) -> Html {
  day = catalog.day_text(entry.day)
  link: Html = "<a href=\"./{entry.folder}/{folder.page_name}\">{entry.subject}</a>"
  marks = marks_for(entry.is_damaged, entry.has_missing_images)
  "<tr><td>{day}</td><td>{entry.sender}</td><td>{link}</td><td>{marks}</td></tr>\n"
}

table marks_for(is_damaged: Bool, has_missing_images: Bool) -> Str {
  false | false => ""
  true  | false => "damaged"
  false | true  => "missing images"
  true  | true  => "damaged, missing images"
}

fn item(file: Str) -> Html { "<li><a href=\"./{file}\">{file}</a></li>\n" }
