// mailnote [--open] MESSAGE FOLDER
//
// This module does the reading and writing. Apart from browser, the others only compute.
import cli
import file_trees
import io
import system
import ./browser
import ./folder
import ./mbox
import ./message
import ./note { Note }

// Exports a mail message as a note that displays offline.
data Options {
  message: cli.FileOrDash,  // the message, such as an .eml file, or - for standard input
  folder: cli.File,         // the note's folder, which has to be new or empty
  open: Bool,               // show the note in your browser afterward
}

Options is cli.Cli { message as "MESSAGE", folder as "FOLDER" }

// The ways that a run can fail. Each one holds the message for the user.
type Failure = damaged(Text) | read_failed(Text) | write_failed(Text) | open_failed(Text)

// The program changes the disk only by saving a folder, which may not replace the user's files.
claim never uses files except [files.read, save, browser.open]
claim before file_trees.save_tree_with(_, options, _) { not options.replace_target }

fn read_message(file: Path?) -> message.Message {
  var input = io.reader_or_stdin(file)
  message.parse(mbox.read_single(() => input.next()))
}

// The folder appears whole or not at all, and never replaces one that has anything in it.
fn save(exported: Note, destination: Path) {
  // Every file of the note is written, and nothing else is.
  claim if succeeds {
    was_written(folder.page_name, exported.page)
      and was_written(folder.report_name, exported.report)
      and every file in exported.links.folder.files { was_written(file.name, file.contents) }
  }

  claim if succeeds {
    add_to_tree.calls.size == exported.links.folder.files.size + 2
  }

  // It's all written as one tree, in the right place.
  claim never uses files except [file_trees.save_tree_with, add_to_tree]
  claim before file_trees.save_tree_with(to, _, _) { to.display() == destination.display() }
  claim file_trees.save_tree_with.calls.size == 1
  claim if succeeds { file_trees.save_tree_with returned _ }

  options = system.TreeOptions {
    max_total_bytes: system.no_limit,
    max_entries: system.no_limit,
    allow_empty_target: true,
  }

  file_trees.save_tree_with(destination, options, (edit tree) => {
    add_to_tree(edit tree, folder.page_name, exported.page)
    add_to_tree(edit tree, folder.report_name, exported.report)
    for file in exported.links.folder.files { add_to_tree(edit tree, file.name, file.contents) }
  })
}

spec fn was_written(name: Str, contents: [u8]) -> Bool {
  add_to_tree(name: name, contents: contents) returned _
}

fn add_to_tree(edit tree: file_trees.TreeWriter, name: Str, contents: [u8]) {
  claim if succeeds { file_trees.TreeWriter.add_file(name: name) returned _ }

  tree.add_file(name, add => add(contents))
}

fn run(options: Options) {
  // Unless it says that reading or writing failed, it has saved the note for the message that it
  // read, where it was asked to.
  claim if not fails Failure.read_failed(_) | Failure.write_failed(_) { save returned _ }
  claim before save(saved, destination) {
    destination.display() == options.folder.path().display()
      and any read_message(_) returned read_mail {
        any note.from_message(source) returned made {
          source == read_mail and identical(saved, made)
        }
      }
  }

  mail = read_message(options.message.path()) catch e {
    fail Failure.read_failed("can't read the message: {e}")
  }

  exported = note.from_message(mail)
  save(exported, options.folder.path()) catch e {
    fail Failure.write_failed("can't save the note: {e.detail()}")
  }

  io.write_stdout(exported.report) catch e {
    fail Failure.write_failed("the note is saved, but its report can't be printed: {e}")
  }

  if options.open {
    page: Path = "{options.folder.path()}/{folder.page_name}"
    browser.open(page) catch e {
      fail Failure.open_failed("the note is saved, but can't be opened: {e}")
    }
  }

  if exported.is_damaged {
    fail Failure.damaged("the note is saved, but the message is damaged")
  }
}

// Prints the message on standard error, with any control characters escaped, and returns the code.
fn report_error(exit_code: u8, text: Str) -> u8 {
  io.report(exit_code, "mailnote: {system.unquoted_line(text)}")
}

fn main() -> u8 {
  options = cli.read<Options>("mailnote") catch e { return cli.report(e) }
  run(options) catch failure {
    return match failure {
      :damaged(text) => report_error(1, text)
      :read_failed(text) => report_error(2, text)
      :write_failed(text) => report_error(3, text)
      :open_failed(text) => report_error(4, text)
    }
  }

  0
}
