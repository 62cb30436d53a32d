// The files that are saved beside a note's page and its report.
import ./names { Names, is_safe }

pub const page_name = "note.html"
pub const report_name = "report.txt"

pub data File { name: Text, contents: List<u8> }

pub type Folder { pub readonly files: List<File>, names: Names }
  // Every name is safe, and belongs to one file alone.
  claim every file in @files { is_safe(file.name) }
  claim every file in @files { file.name != page_name and file.name != report_name }
  claim every i in 0..@files.size, j in 0..i { @files[i].name != @files[j].name }
  claim @names.is_taken(page_name) and @names.is_taken(report_name)
  claim every file in @files { @names.is_taken(file.name) }

pub fn Folder.new() -> Folder {
  var names = Names.new()
  names.set_aside(page_name)
  names.set_aside(report_name)
  Folder { files: [], names }
}

pub spec fn Folder.has(self, name: Str) -> Bool {
  any file in @files { file.name == name }
}

// Adds a file under a safe name of its own, and returns that name.
pub fn Folder.add(edit self, wanted: Str, take contents: List<u8>) -> Text {
  claim @files == old @files + [File { name: result, contents: old contents }]

  name = @names.reserve(wanted)
  @files.push(File { name, contents })
  name
}
