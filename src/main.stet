// dumpcheck [--drive SERIAL] MAILBOX REFERENCE
//
// Only this module reads or writes anything. README.md lists the exit codes.
import cli
import io
import system
import extra/mbox
import ./dump { Name }
import ./findings { Scope }
import ./mailbox
import ./reference { Reference }
import ./report
import ./survey { Survey }

// Compares the drive dumps in technicians' mail with reference values.
//
// The reference has lines like these, in any order:
//   AX-1 speed.kp Q16.16 1.5               exactly this value
//   AX-1 speed.ki nearest 0.1              at most half a step away, in the dump's format
//   AX-1 brake.ms within 20..40            in this range, including its ends
//   profile conveyor speed.kp nearest 1.7  a profile's gain, in any of those ways
//   AX-1 uses conveyor                     the profile's gains, unless the drive has its own
data Options {
  mailbox: cli.File,    // the mail, as an mbox file
  reference: cli.File,  // the gains that each drive should have
  drive: cli.AnyText?,  // report on this drive alone, with any dump that's unreadable or missed
}
  where drive is not some(serial) or Name.of(serial.text()) is not none,
    "--drive has to be 1 to 255 visible ASCII characters other than #"

Options is cli.Cli {
  mailbox as "MAILBOX", reference as "REFERENCE", drive as "--drive SERIAL"
}

// The value is an AnyText because a serial number may begin with a dash.
fn Options.scope(self) -> Scope {
  if @drive is some(serial) { :only(serial.text()) } else { :all_drives }
}

// Each case holds the message for the user.
type Failure = bad_input(Text) | write_failed(Text)

fn read_reference(file: cli.File) -> Reference {
  claim if succeeds {
    any io.Reader.read_all returned contents { identical(result, reference.parse(contents)) }
  }

  contents = io.reader(file.path()).read_all() catch e { fail Failure.bad_input(e.unquoted()) }
  reference.parse(contents) catch e {
    fail Failure.bad_input("{file.text()}:{e.line_number}: {e.problem.message()}")
  }
}

// Holds one message at a time, and keeps only its dumps, so the mailbox can be larger than memory.
fn read_mailbox(file: cli.File) -> Survey {
  // The survey has had each message once, in order, to the mailbox's end.
  claim if succeeds { last mailbox.Reader.next returned none }
  claim if succeeds {
    result.messages == mailbox.Reader.next.calls.filter_map(call => call.result else none)
  }

  var found = Survey.new(), messages = mailbox.Reader.new()
  {
    var input = io.reader(file.path())
    while messages.next(() => input.next()) is some(message) { found.add_message(message) }
  } catch e {
    fail Failure.bad_input(match e {
      io.Error(error) => error.unquoted()
      mbox.FormatError(error) => "{file.text()}: {error}"
      mbox.TooLargeError(error) => "{file.text()}: {error}"
    })
  }

  found
}

fn print(text: Str) {
  claim if succeeds { io.printed() == text.bytes }

  io.with_stdout(printer => printer(text)) catch e {
    fail Failure.write_failed("the report is incomplete: {e.text()}")
  }
}

// Returns whether the report needs attention.
fn run(options: Options) -> Bool {
  claim if succeeds {
    any report.build returned outcome {
      result == outcome.needs_attention and io.printed() == outcome.text.bytes
    }
  }

  claim before report.build(found, wanted, scope) {
    (last read_mailbox returned surveyed and identical(surveyed, found))
      and (last read_reference returned parsed and identical(parsed, wanted))
      and match scope {
        :all_drives => options.drive is none
        :only(serial) => options.drive?.text() == serial
      }
  }

  wanted = read_reference(options.reference)
  outcome = report.build(read_mailbox(options.mailbox), wanted, options.scope())
  print(outcome.text)
  outcome.needs_attention
}

// Prints the message on standard error, with any control characters escaped, and returns the code.
fn report_error(exit_code: u8, message: Str) -> u8 {
  io.report(exit_code, "dumpcheck: {system.unquoted_line(message)}")
}

fn main() -> u8 {
  claim if run called {
    (result == 0) == (run returned false) and (result == 1) == (run returned true)
  }

  claim run called or cli.report called

  options = cli.read<Options>("dumpcheck", reject_repeats: true) catch e { return cli.report(e) }
  needs_attention = run(options) catch failure {
    return match failure {
      :bad_input(message) => report_error(2, message)
      :write_failed(message) => report_error(3, message)
    }
  }

  if needs_attention { 1 } else { 0 }
}
