// The files that are saved beside a note's page and its report.
import ./names { Names }

pub const page_name = "note.html"
pub const report_name = "report.txt"

pub data File { name: Text, contents: List<u8> }

pub type Folder { pub readonly files: List<File>, names: Names }

pub fn Folder.new() -> Folder {
  var names = Names.new()
  _ = names.reserve(page_name)
  _ = names.reserve(report_name)
  Folder { files: [], names }
}

// Adds a file under a safe name of its own, and returns that name.
pub fn Folder.add(edit self, wanted: Str, take contents: List<u8>) -> Text {
  name = @names.reserve(wanted)
  @files.push(File { name, contents })
  name
}
