// These tests run the real main on a simulated machine.
import server/scenarios { CommandResult, run_command, start_command, write_file }
import ./samples { dump_of, file_part, message_with, q }

const example_mailbox: Str = embed "../example/mail.mbox"
const example_reference: Str = embed "../example/reference.txt"
const example_report: Str = embed "../example/report.txt"

fn with_tool(scene: fn()) {
  scenarios.run(
    main,
    autostart: false,
    files: [("mail", example_mailbox), ("ref", example_reference)],
    scene,
  )
}

fn refusal(message: Str) -> CommandResult {
  CommandResult { exit_code: 2, stderr: "dumpcheck: {message}\n" }
}

test "the example has findings, and exits with 1" with scenarios {
  with_tool(() => {
    expect run_command("mail ref") == CommandResult { exit_code: 1, stdout: example_report }
  })
}

test "a mailbox in which every drive matches exits with 0" with scenarios {
  with_tool(() => {
    message = message_with("", [file_part("a.qdump", dump_of("A", q(8, 8, -0x180)))])
    write_file("mail", "From ann@example.com Mon Jan  4 09:15:02 2027\n{message}")
    write_file("ref", "A kp Q2.62 -1.5\n")
    outcome = run_command("mail ref")
    expect outcome.exit_code == 0 and outcome.stdout.starts_with("Drive A: matches the reference\n")
    expect outcome.stdout.contains("2027-01-04 09:15:02 UTC (of delivery")
  })
}

const separator = "From ann@example.com Mon Jan  4 09:15:02 2027\n"

fn mail_with_gain(raw: i128) -> Text {
  separator + message_with("", [file_part("a.qdump", dump_of("A", q(8, 8, raw)))]) + "\n"
}

test "a message that the one before it has swallowed needs attention" with scenarios {
  with_tool(() => {
    retuned = mail_with_gain(0x200)
    swallower = each(
      "{separator}Subject: Lunch\n\nThe disk filled up he",
      "{separator}Content-Length: {retuned.size + 3}\n\nHi\n\n",
    )
    write_file("mail", mail_with_gain(0x100) + swallower + retuned)
    write_file("ref", "A kp Q8.8 1\n")
    outcome = run_command("mail ref")
    expect outcome.exit_code == 1 and outcome.stdout.count("Dumps may have been missed") == 1
  })
}

test "an empty mailbox has no dump for any drive" with scenarios {
  with_tool(() => {
    write_file("mail", "")
    outcome = run_command("mail ref")
    expect outcome.exit_code == 1 and outcome.stdout.count("no readable dump") == 3
  })
}

test "input that can't be used exits with 2, and prints no report" with scenarios {
  with_tool(() => {
    write_file("bad", "\nA kp Q8.8 0.1\n")
    expect run_command("mail bad") == refusal("bad:2: 0.1 can't be held exactly in its format")
    expect run_command("mail x") == refusal("x: no such file or folder")
    expect run_command("x ref") == refusal("x: no such file or folder")
    expect run_command("ref ref") == refusal("ref: {mbox.FormatError {}}")
    expect run_command("mail").exit_code == 2
  })
}

test "a reader that goes away ends the tool with 141" with scenarios {
  with_tool(() => {
    process = start_command("mail ref")
    process.close_output()
    expect process.wait_for_exit(1m) == 141
  })
}
