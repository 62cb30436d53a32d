// Opens a saved page in the user's browser. `user.any_browser` can't, as it only takes web
// addresses.
import exec { any_argument }
import io
import system
import tasks
import unix

// The opener may run for as long as the browser does, so only a prompt failure can be noticed.
const time_to_fail = 1s

pub table OpenError | message: LogLine {
  no_opener         | "the desktop's program for opening files didn't start"
  no_browser        | "the desktop didn't find a browser"
}

OpenError is Shown {
  fn text(self) -> LogLine { @message }
}

pub fn open(page: Path) {
  claim never uses files except [files.read, exec.start_detached]

  // An absolute path can't be taken for an option or a web address.
  path = io.real_path(page)
  command: Command = if Process.system() == :macos {
    "open {any_argument(path)}"
  } else {
    "xdg-open {any_argument(path)}"
  }

  // In a session of its own, the browser outlives this program and its terminal.
  :started(id) =
    exec.start_detached(command, exec.Start { group: :new_session }) else fail OpenError.no_opener
  ending = tasks.limit_waits(time_to_fail, () => exec.wait_for_end(id))
  if ending is not :exited(0) | :timed_out { fail OpenError.no_browser }
}
