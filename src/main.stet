// clues [--quiet] [FILE...]
//
// Reads a puzzle and commands from the files, and answers each line as it comes.
import cli
import io
import system
import ./script { Script }

// Helps to write and solve logic puzzles about people, pets and houses.
//
// It reads these lines from each FILE in turn, or from standard input for - or no FILE:
// people NAME...   the three lists come first, and have the same length
// pets NAME...
// houses NAME...   from left to right
// add CLUE         add a clue, and give it the next number
// withdraw NUMBER  take a clue back, with all that relied on it
// restore NUMBER   bring a withdrawn clue back, with the marks that wait on it
// clues            list the clues
// grid             draw all that the clues give
// check            say whether the clues have just one answer, and whether hints solve it
// why MARK         trace a mark back to the clues
// hint             put one more mark on the pupil's sheet, and say why
// mark MARK        put the pupil's own mark on the sheet
// sheet            draw the pupil's sheet
//
// A MARK is "A is with B" or "A is not with B". You can write "in" for "with".
// A CLUE is a MARK, "A is with B or C", "A is next to B" or "A is left of B".
data Options {
  files: List<cli.FileOrDash>,
  quiet: Bool,  // don't list the grid's changes, which give the answer away
}

Options is cli.Cli { files as "FILE", quiet as "-q --quiet" }

table Outcome  | exit_code: u8 {
  done         | 0
  line_refused | 1
  input_failed | 2
  output_lost  | 3
  grids_differ | 4
}

type OutputLost { cause: io.Error }

// Carries on after a line that's refused, and returns how many were.
fn run_file(edit script: Script, path: Path?, label: Str) -> Int {
  var line_number = 0, refused = 0
  io.reader_or_stdin(path).each_line(line => {
    line_number += 1
    reply = script.run(line) catch refusal {
      refused += 1
      Log.line(system.unquoted_line("clues: {label}:{line_number}: {refusal.message}"))
      return
    }

    io.write_stdout(reply.map(text => "{text}\n").join("")) catch cause {
      fail OutputLost { cause }
    }
  })

  refused
}

fn run(options: Options) -> Outcome {
  var script = Script.new(options.quiet), refused = 0
  if options.files.is_empty() { refused += run_file(edit script, none, "-") }
  for file in options.files { refused += run_file(edit script, file.path(), file.text()) }

  if script.session is some(session) and session.have_grids_differed { return :grids_differ }
  if refused > 0 { :line_refused } else { :done }
}

fn main() -> u8 {
  options = cli.read<Options>("clues") catch e { return cli.report(e) }
  outcome = run(options) catch failure {
    return match failure {
      io.Error(cause) => io.report(Outcome.input_failed.exit_code, "clues: {cause}")
      OutputLost(lost) =>
        io.report(Outcome.output_lost.exit_code, "clues: output was lost: {lost.cause}")
    }
  }

  outcome.exit_code
}
