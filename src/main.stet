// mailnote [--open] MESSAGE FOLDER
// mailnote [--open] --mailbox MAILBOX FOLDER
//
// This module does the reading and writing. Apart from browser, the others only compute.
import cli
import error
import file_trees
import io
import system
import ./browser
import ./catalog { Catalog }
import ./fingerprint
import ./folder
import ./index
import ./mbox
import ./message
import ./note { Note }
import ./report

// Exports a mail message, or a whole mailbox, as notes that display offline.
data Options {
  message: cli.FileOrDash,  // the message, such as an .eml file, or - for standard input
  folder: cli.File,         // where to save it, which has to be a new or empty folder
  mailbox: Bool,            // MESSAGE is an mbox file: save a note for each message, and an index
  open: Bool,               // show the note or the index in your browser afterward
}

Options is cli.Cli { message as "MESSAGE", folder as "FOLDER" }

// The ways that a run can fail. Each one holds the message for the user.
type Failure = damaged(Text) | read_failed(Text) | write_failed(Text) | open_failed(Text)

// The program changes the disk only by saving a folder, which may not replace the user's files.
claim never uses files except [files.read, save, save_mailbox, browser.open]
claim before file_trees.save_tree_with(_, options, _) { not options.replace_target }

const tree_options = system.TreeOptions {
  max_total_bytes: system.no_limit,
  max_entries: system.no_limit,
  allow_empty_target: true,
}

fn read_message(file: Path?) -> message.Message {
  var input = io.reader_or_stdin(file)
  message.parse(mbox.read_single(() => input.next()))
}

// The folder appears whole or not at all, and never replaces one that has anything in it.
fn save(exported: Note, destination: Path) {
  // Every file of the note is written, and nothing else is.
  claim if succeeds { was_note_written("", exported) }
  claim if succeeds {
    add_to_tree.calls.size == exported.links.folder.files.size + 2
  }

  // It's all written as one tree, in the right place.
  claim never uses files except [file_trees.save_tree_with, add_to_tree]
  claim before file_trees.save_tree_with(to, _, _) { to.display() == destination.display() }
  claim file_trees.save_tree_with.calls.size == 1
  claim if succeeds { file_trees.save_tree_with returned _ }

  file_trees.save_tree_with(destination, tree_options, (edit tree) => {
    add_note(edit tree, "", exported)
  })
}

// Works as `save` does, but reads and exports one message at a time.
fn save_mailbox(file: Path?, destination: Path) -> Catalog {
  claim if succeeds { add_mailbox.calls.size == 1 }
  claim if succeeds { last add_mailbox returned added and identical(added, result) }

  // It's all written as one tree, in the right place.
  claim never uses files except [files.read, file_trees.save_tree_with, add_to_tree]
  claim before file_trees.save_tree_with(to, _, _) { to.display() == destination.display() }
  claim file_trees.save_tree_with.calls.size <= 1
  claim if succeeds { file_trees.save_tree_with returned _ }

  var input = io.reader_or_stdin(file), listed = Catalog.new()
  var messages = mbox.Reader.open(() => input.next())
  file_trees.save_tree_with(destination, tree_options, (edit tree) => {
    listed = add_mailbox(edit tree, edit messages, edit input)
  })

  listed
}

fn add_mailbox(
  edit tree: file_trees.TreeWriter,
  edit messages: mbox.Reader,
  edit input: io.Reader,
) -> Catalog {
  // Each message that's read is added once, and then the index and the report on them all.
  claim if succeeds { result.message_count() == add_message.calls.size }
  claim if succeeds { next_message.calls.size == add_message.calls.size + 1 }
  claim if succeeds { last next_message returned none }
  claim before add_message(_, _, source) {
    last next_message returned some(latest) and latest == source
  }

  claim if succeeds {
    any add_to_tree(_, within, name, page) returned _ {
      within == "" and name == index.name and index.links_all(page, result)
    }
  }

  claim if succeeds {
    any add_to_tree(_, within, name, summary) returned _ {
      within == ""
        and name == folder.report_name
        and report.lists_problems(summary, result)
        and report.lists_duplicates(summary, result)
    }
  }

  var listed = Catalog.new()
  while next_message(edit messages, edit input) is some(source) {
    add_message(edit tree, edit listed, source)
  }

  add_to_tree(edit tree, "", index.name, index.write(listed))
  add_to_tree(edit tree, "", folder.report_name, report.write_for_mailbox(listed))
  listed
}

fn next_message(edit messages: mbox.Reader, edit input: io.Reader) -> List<u8>? {
  messages.next(() => input.next())
}

fn add_message(edit tree: file_trees.TreeWriter, edit listed: Catalog, source: [u8]) {
  // The catalog gains one entry. Under its name is the whole message, or the note that was made
  // from this message alone, and nothing else is written. If a note has this message's fingerprint
  // already, the entry names that note, and nothing is written.
  claim listed.notes.starts_with(old listed.notes)
  claim listed.unreadable.starts_with(old listed.unreadable)
  claim listed.duplicates.starts_with(old listed.duplicates)
  claim listed.message_count() == (old listed).message_count() + 1
  claim before parse_alone(parsed) { parsed == source }
  claim before note.from_message(given) {
    last parse_alone returned some(parsed) and identical(given, parsed)
  }

  claim before fingerprint.of(given) {
    last parse_alone returned some(parsed) and identical(given, parsed)
  }

  claim if succeeds {
    if listed.notes.size > old listed.notes.size {
      any note.from_message(_) returned made {
        was_note_written(listed.notes[listed.notes.size - 1].folder, made)
          and add_to_tree.calls.size == made.links.folder.files.size + 2
      }
        and last fingerprint.of returned taken
        and listed.notes[listed.notes.size - 1].identity == taken
    } else if listed.duplicates.size > old listed.duplicates.size {
      last fingerprint.of returned taken
        and listed.ends_with_copy_of(taken)
        and add_to_tree.calls.size == 0
    } else {
      parse_alone returned none
        and was_written("", listed.unreadable[listed.unreadable.size - 1], source)
        and add_to_tree.calls.size == 1
    }
  }

  mail = parse_alone(source) else return add_to_tree(edit tree, "", listed.add_unreadable(), source)
  identity = fingerprint.of(mail)
  if listed.add_if_duplicate(identity) { return }

  exported = note.from_message(mail)
  add_note(edit tree, listed.add_note(mail, identity, exported), exported)
}

// Returns none for a message that `read_message` would refuse.
fn parse_alone(source: [u8]) -> message.Message? {
  if mbox.has_several(source) { return none }
  message.parse(source) catch _ { none }
}

fn add_note(edit tree: file_trees.TreeWriter, within: Str, exported: Note) {
  claim if succeeds { was_note_written(within, exported) }
  claim if succeeds {
    add_to_tree.calls.size == exported.links.folder.files.size + 2
  }

  add_to_tree(edit tree, within, folder.page_name, exported.page)
  add_to_tree(edit tree, within, folder.report_name, exported.report)
  for file in exported.links.folder.files {
    add_to_tree(edit tree, within, file.name, file.contents)
  }
}

spec fn was_note_written(within: Str, exported: Note) -> Bool {
  was_written(within, folder.page_name, exported.page)
    and was_written(within, folder.report_name, exported.report)
    and every file in exported.links.folder.files { was_written(within, file.name, file.contents) }
}

spec fn was_written(within: Str, name: Str, contents: [u8]) -> Bool {
  add_to_tree(within: within, name: name, contents: contents) returned _
}

// `within` is a folder in the tree, or is empty for the tree's top.
fn add_to_tree(edit tree: file_trees.TreeWriter, within: Str, name: Str, contents: [u8]) {
  claim if succeeds {
    any file_trees.TreeWriter.add_file(_, path) returned _ {
      path.bytes == if within == "" { name.bytes } else { within.bytes + ['/'] + name.bytes }
    }
  }

  tree.add_file(if within.is_empty() { name } else { "{within}/{name}" }, add => add(contents))
}

fn export_message(options: Options) {
  mail = read_message(options.message.path()) catch e {
    fail Failure.read_failed("can't read the message: {e}")
  }

  exported = note.from_message(mail)
  save(exported, options.folder.path()) catch e {
    fail Failure.write_failed("can't save the note: {e.detail()}")
  }

  show(options, "the note", exported.report, folder.page_name)
  if exported.is_damaged {
    fail Failure.damaged("the note is saved, but the message is damaged")
  }
}

fn export_mailbox(options: Options) {
  listed = save_mailbox(options.message.path(), options.folder.path()) catch e {
    match e {
      error.Error(cause) => fail Failure.write_failed("can't save the mailbox: {cause.detail()}")
      io.Error(_) | mbox.NotMailbox(_) => fail Failure.read_failed("can't read the mailbox: {e}")
    }
  }

  show(options, "the mailbox", report.write_for_mailbox(listed), index.name)
  if not listed.unreadable.is_empty() or listed.notes.any(entry => entry.is_damaged) {
    fail Failure.damaged("the mailbox is saved, but a message is damaged or can't be read")
  }
}

// Prints the report on what was `saved`, and opens its page if the user asked for that.
fn show(options: Options, saved: Str, report_text: Str, page_name: Str) {
  io.write_stdout(report_text) catch e {
    fail Failure.write_failed("{saved} is saved, but its report can't be printed: {e}")
  }

  if options.open {
    page: Path = "{options.folder.path()}/{page_name}"
    browser.open(page) catch e {
      fail Failure.open_failed("{saved} is saved, but can't be opened: {e}")
    }
  }
}

fn run(options: Options) {
  // Unless it says that reading or writing failed, it has saved the mailbox, or the note for the
  // message that it read, where it was asked to.
  claim if not fails Failure.read_failed(_) | Failure.write_failed(_) {
    if options.mailbox { save_mailbox returned _ } else { save returned _ }
  }

  claim before save(saved, destination) {
    destination.display() == options.folder.path().display()
      and any read_message(_) returned read_mail {
        any note.from_message(source) returned made {
          source == read_mail and identical(saved, made)
        }
      }
  }

  claim before save_mailbox(_, destination) {
    destination.display() == options.folder.path().display()
  }

  if options.mailbox { export_mailbox(options) } else { export_message(options) }
}

// Prints the message on standard error, with any control characters escaped, and returns the code.
fn report_error(exit_code: u8, text: Str) -> u8 {
  io.report(exit_code, "mailnote: {system.unquoted_line(text)}")
}

fn main() -> u8 {
  options = cli.read<Options>("mailnote") catch e { return cli.report(e) }
  run(options) catch failure {
    return match failure {
      :damaged(text) => report_error(1, text)
      :read_failed(text) => report_error(2, text)
      :write_failed(text) => report_error(3, text)
      :open_failed(text) => report_error(4, text)
    }
  }

  0
}
