// Runs the examples in README.md.
import server/scenarios { run_command, write_file }
import ./main { with_tool }

const readme: [u8] = embed "../README.md"
const soup: [u8] = embed "../examples/soup.eml"
const inbox: [u8] = embed "../examples/inbox.mbox"

test "each example prints the report that's shown below it" with scenarios {
  arguments = each("examples/soup.eml tmp/soup", "--mailbox examples/inbox.mbox tmp/inbox")
  with_tool(() => {
    write_file("examples/soup.eml", soup)
    write_file("examples/inbox.mbox", inbox)
    write_file("tmp/mailnote", "")
    outcome = run_command(arguments)
    shown = outcome.stdout.lines().map(line => copy "    {line}".trim_end()).join("\n")
    expect outcome.exit_code == 0
    expect readme.contains("tmp/mailnote {arguments}\n\nThat prints this report:\n\n{shown}\n\n")
  })
}
