// These tests run the real main on a simulated machine, for its exit codes. Those in end_to_end/ do
// the same for whole reports, by subject.
import server/scenarios { CommandResult, run_command, start_command, write_file }
import ./samples { dump_part, from_line, kp, message_with }

const example_mailbox: Str = embed "../example/mail.mbox"
const example_reference: Str = embed "../example/reference.txt"
const example_report: Str = embed "../example/report.txt"

// Runs `scene` on a machine that has the tool, with a mailbox in mail and a reference in ref.
pub fn with_tool(mail: Str, values: Str, scene: fn()) {
  scenarios.run(main, autostart: false, files: [("mail", mail), ("ref", values)], scene)
}

pub fn expect_report(
  messages: [Text],
  exit_code: u8,
  stdout: Str,
  values: Str = "A kp Q8.8 1.5\n",
) {
  with_tool(messages.join(""), values, () => {
    expect run_command("mail ref") == CommandResult { exit_code, stdout }
  })
}

pub fn refusal(message: Str) -> CommandResult {
  CommandResult { exit_code: 2, stderr: "dumpcheck: {message}\n" }
}

test "the example has findings, and exits with 1" with scenarios {
  with_tool(example_mailbox, example_reference, () => {
    expect run_command("mail ref") == CommandResult { exit_code: 1, stdout: example_report }
  })
}

test "a mailbox in which every drive matches exits with 0" with scenarios {
  mail = from_line("Mon Jan  4 09:15:02 2027") + message_with("", [dump_part("a", "A", kp(-0x180))])
  with_tool(mail, "A kp Q2.62 -1.5\n", () => {
    outcome = run_command("mail ref")
    expect outcome.exit_code == 0 and outcome.stdout.starts_with("Drive A: matches the reference\n")
    expect outcome.stdout.contains("2027-01-04 09:15:02 UTC (of delivery")
  })
}

test "an empty mailbox has no dump for any drive" with scenarios {
  with_tool("", example_reference, () => {
    outcome = run_command("mail ref")
    expect outcome.exit_code == 1 and outcome.stdout.count("no readable dump") == 3
  })
}

test "input that can't be used exits with 2, and prints no report" with scenarios {
  with_tool(example_mailbox, example_reference, () => {
    write_file("bad", "\nA kp Q8.8 0.1\n")
    expect run_command("mail bad") == refusal("bad:2: 0.1 can't be held exactly in its format")
    expect run_command("mail x") == refusal("x: no such file or folder")
    expect run_command("x ref") == refusal("x: no such file or folder")
    expect run_command("ref ref") == refusal("ref: {mbox.FormatError {}}")
    expect run_command("mail").exit_code == 2
  })
}

test "a file that isn't a mailbox is refused by its name" with scenarios {
  with_tool("These are my notes, and not a mailbox.\n", "AX-1 kp Q8.8 1.5\n", () => {
    expect run_command("mail ref") == refusal("mail: {mbox.FormatError {}}")
  })
}

test "a reader that goes away ends the tool with 141" with scenarios {
  with_tool(example_mailbox, example_reference, () => {
    process = start_command("mail ref")
    process.close_output()
    expect process.wait_for_exit(1m) == 141
  })
}
