// throttle-plan SAMPLES --memory SIZE --bandwidth MBPS --downtime TIME
//
// Fits a dirty-rate model to the samples, and prints a plan for a live migration. That's the
// quickest plan, or with a deadline the gentlest that meets it, or else the one that comes closest.
import cli
import io
import system
import ./answer { Answer }
import ./options { Options }
import ./samples

const exit_bad_input: u8 = 2
const exit_output_lost: u8 = 3
const exit_reader_gone: u8 = 141  // A closed pipe on standard output gives this by itself.

fn complain(exit_code: u8, message: Str) -> u8 {
  io.report(exit_code, "throttle-plan: {system.unquoted_line(message)}")
}

fn main() -> u8 {
  claim never uses files except [files.read]
  claim never uses programs

  // Output that was lost is never passed off as a verdict.
  claim if result <= 1 { io.with_stdout never failed }

  // The line of --brief is never printed until its warnings have been written.
  claim before io.with_stdout(_) {
    any Answer.new(_, _) returned found {
      if found.stderr.is_empty() {
        Stderr.write never called
      } else {
        Stderr.write(found.stderr.bytes) returned :done
      }
    }
  }

  // Unless the options or the samples can't be read, it prints their answer and nothing else, and
  // exits with its code, or with 3 or 141 if that couldn't be written. It exits with 2 if they have
  // none.
  claim cli.read<Options> failed _
    or (result == 2 and (io.reader_or_stdin failed _ or io.Reader.read_all failed _))
    or any cli.read<Options>(_, _, _, _, _) returned given {
      any io.Reader.read_all(_, _) returned input {
        if input.utf8() is some(csv)
            and samples.parse(csv) returns parsed
            and Answer(given, parsed) returns expected {
          (io.printed() == expected.stdout.bytes and result == expected.exit_code)
            or (io.with_stdout failed _ and result == 3)
            or (Stderr.write(expected.stderr.bytes) returned :failed(_) and result is 3 | 141)
        } else {
          result == 2 and io.with_stdout never called
        }
      }
    }

  options = cli.read<Options>("throttle-plan") catch e { return cli.report(e) }
  bytes = io.reader_or_stdin(options.samples.path()).read_all() catch e {
    return complain(exit_bad_input, "{e}")
  }

  text = bytes.utf8() else return complain(exit_bad_input, "the samples aren't UTF-8 text")
  measured = samples.parse(text) catch e { return complain(exit_bad_input, "{e}") }
  answer = Answer(options, measured) catch e { return complain(exit_bad_input, "{e}") }

  // These come first, so that a script never gets a verdict whose warnings were lost.
  if not answer.stderr.is_empty() and Stderr.write(answer.stderr) is :failed(reason) {
    if reason is :closed { return exit_reader_gone }
    return complain(exit_output_lost, "the output is incomplete: a warning couldn't be written")
  }

  io.with_stdout(add => add(answer.stdout)) catch e {
    return complain(exit_output_lost, "the output is incomplete: {e}")
  }

  answer.exit_code
}
