// These tests run the real main on a simulated machine.
import server/scenarios { CommandResult, run_command }
import ./old_helper { OldHelper }
import ./samples { ann, cat }

const names = "people Ann Ben\npets dog cat\nhouses red blue\n"

fn with_tool(scene: fn()) {
  scenarios.run(main, autostart: false, files: [("names", names)], scene)
}

test "files are read in turn, and - is standard input" with scenarios {
  with_tool(() => {
    result = run_command("names -", input: "# A comment.\n\n add\tAnn  is in red\r\ngrid")
    expect result == CommandResult {
      stdout: """
        Added clue 1: Ann is in red
          + Ann is in red
          + Ben is in blue
          + Ann is not in blue
          + Ben is not in red
             red  blue  |  dog  cat
        Ann  O    x     |  .    .
        Ben  x    O     |  .    .

        dog  .    .
        cat  .    .
        The old helper agrees.

        """,
    }
  })
}

test "a refused line is reported, and the rest still run" with scenarios {
  with_tool(() => {
    expect run_command("", input: "{names}add Ann is with fox\nwithdraw x\nclues")
      == CommandResult {
        exit_code: 1,
        stdout: "There are no clues.\n",
        stderr: "clues: -:4: nothing is named fox\nclues: -:5: withdraw takes the number of a clue\n",
      }
  })
}

test "so is a restore that's refused" with scenarios {
  with_tool(() => {
    expect run_command("--quiet names -", input: "add Ann is in red\nrestore 1\nrestore 2\nclues")
      == CommandResult {
        exit_code: 1,
        stdout: "Added clue 1: Ann is in red\nclue 1: Ann is in red\n",
        stderr: "clues: -:2: clue 1 hasn't been withdrawn\nclues: -:3: there's no clue 2\n",
      }
  })
}

test "a file that can't be read ends the run" with scenarios {
  with_tool(() => {
    expect run_command("x names")
      == CommandResult { exit_code: 2, stderr: "clues: \"x\": no such file or folder\n" }
  })
}

test "--quiet hides the deductions, but not a contradiction" with scenarios {
  with_tool(() => {
    expect run_command("--quiet names -", input: "add Ann is in red\nadd Ben is in red").stdout
      == """
        Added clue 1: Ann is in red
        Added clue 2: Ben is in red
        Contradiction! These clues can't all be true:
          clue 1: Ann is in red
          clue 2: Ben is in red

        """
  })
}

// The real helper never disagrees, so these tests give one wrong answer in its place.
test "a run exits with 4 if the grids differed once, though they agree again" with scenarios {
  with_tool(() => {
    OldHelper.ruled_out.answer_next([])
    expect run_command("--quiet names -", input: "add Ann is not with dog\nwithdraw 1")
      == CommandResult {
        exit_code: 4,
        stdout: """
          Added clue 1: Ann is not with dog
            Only in the new grid: Ann is not with dog
            Only in the new grid: Ben is not with cat
          Withdrew clue 1: Ann is not with dog

          """,
      }
  })
}

test "any command that finds a difference leads to 4, even if a line is refused" with scenarios {
  with_tool(() => {
    lines = each("grid", "add Ann is with dog or cat", "add Ann is with dog or cat\nwithdraw 1")

    // That clue rules nothing out, and only the last line's comparison goes wrong.
    for _ in 1..lines.lines().size { OldHelper.ruled_out.answer_next([]) }
    OldHelper.ruled_out.answer_next([(ann, cat)])
    result = run_command("names -", input: lines + each("", "\nnonsense"))
    expect result.stdout.ends_with("\n  Only in the old helper's grid: Ann is not with cat\n")
    expect result.exit_code == 4
  })
}
