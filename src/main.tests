// These tests run the real main on a simulated machine.
import server/scenarios { CommandResult, run_command, write_file }
import ./old_helper { OldHelper }
import ./samples { ann, cat }

const names = "people Ann Ben\npets dog cat\nhouses red blue\n"

fn with_tool(scene: fn()) {
  scenarios.run(main, autostart: false, files: [("names", names)], scene)
}

test "files are read in turn, and - is standard input" with scenarios {
  with_tool(() => {
    result = run_command("names -", input: "# A comment.\n\n add\tAnn  is in red\r\ngrid")
    expect result == CommandResult {
      stdout: """
        Added clue 1: Ann is in red
          + Ann is in red
          + Ben is in blue
          + Ann is not in blue
          + Ben is not in red
             red  blue  |  dog  cat
        Ann  O    x     |  .    .
        Ben  x    O     |  .    .

        dog  .    .
        cat  .    .
        The old helper agrees.

        """,
    }
  })
}

test "a refused line is reported, and the rest still run" with scenarios {
  with_tool(() => {
    expect run_command("", input: "{names}add Ann is with fox\nwithdraw x\nclues")
      == CommandResult {
        exit_code: 1,
        stdout: "There are no clues.\n",
        stderr: "clues: -:4: nothing is named fox\nclues: -:5: withdraw takes the number of a clue\n",
      }
  })
}

test "a refused restore is reported, and the rest still run" with scenarios {
  with_tool(() => {
    expect run_command("--quiet names -", input: "add Ann is in red\nrestore 1\nrestore 2\nclues")
      == CommandResult {
        exit_code: 1,
        stdout: "Added clue 1: Ann is in red\nclue 1: Ann is in red\n",
        stderr: "clues: -:2: clue 1 hasn't been withdrawn\nclues: -:3: there's no clue 2\n",
      }
  })
}

test "a file that can't be read ends the run" with scenarios {
  with_tool(() => {
    expect run_command("x names")
      == CommandResult { exit_code: 2, stderr: "clues: \"x\": no such file or folder\n" }
  })
}

test "--quiet hides the deductions, but not a contradiction" with scenarios {
  with_tool(() => {
    expect run_command("--quiet names -", input: "add Ann is in red\nadd Ben is in red").stdout
      == """
        Added clue 1: Ann is in red
        Added clue 2: Ben is in red
        Contradiction! These clues can't all be true:
          clue 1: Ann is in red
          clue 2: Ben is in red

        """
  })
}

// The real helper never disagrees, so these tests give one wrong answer in its place.
test "a run exits with 4 if the grids differed once, though they agree again" with scenarios {
  with_tool(() => {
    OldHelper.ruled_out.answer_next([])
    expect run_command("--quiet names -", input: "add Ann is not with dog\nwithdraw 1")
      == CommandResult {
        exit_code: 4,
        stdout: """
          Added clue 1: Ann is not with dog
            Only in the new grid: Ann is not with dog
            Only in the new grid: Ben is not with cat
          Withdrew clue 1: Ann is not with dog

          """,
      }
  })
}

test "any command that finds a difference leads to 4, even if a line is refused" with scenarios {
  with_tool(() => {
    lines = each("grid", "add Ann is with dog or cat", "add Ann is with dog or cat\nwithdraw 1")

    // That clue rules nothing out, and only the last line's comparison goes wrong.
    for _ in 1..lines.lines().size { OldHelper.ruled_out.answer_next([]) }
    OldHelper.ruled_out.answer_next([(ann, cat)])
    result = run_command("names -", input: lines + each("", "\nnonsense"))
    expect result.stdout.ends_with("\n  Only in the old helper's grid: Ann is not with cat\n")
    expect result.exit_code == 4
  })
}

// These are whole runs, each with all that it prints.

test "comments, blank lines and extra spaces are skipped" with scenarios {
  with_tool(() => {
    input = """
      # A small street.
      people Ann Ben Cy

      pets  dog cat owl
      houses red green blue
      clues
      add dog is with Ann
      \tadd Ann  is not with cat\r
      withdraw 1
      clues
      """
    stdout = """
      There are no clues.
      Added clue 1: dog is with Ann
        + Ann is with dog
        + Ann is not with cat, owl
        + Ben is not with dog
        + Cy is not with dog
      Added clue 2: Ann is not with cat
        The grid is unchanged.
      Withdrew clue 1: dog is with Ann
        - Ann is with dog
        - Ann is not with owl
        - Ben is not with dog
        - Cy is not with dog
        = Ann is not with cat
      clue 2: Ann is not with cat

      """
    expect run_command("", input) == CommandResult { stdout }
  })
}

test "during a clash the grid shows both marks, and why traces each" with scenarios {
  with_tool(() => {
    input = """
      people Ann Ben
      pets dog cat
      houses red blue
      add Ann is with dog
      add Ann is not with dog
      grid
      why Ann is with dog
      why Ann is not with dog
      withdraw 2
      """
    stdout = """
      Added clue 1: Ann is with dog
        + Ann is with dog
        + Ben is with cat
        + Ann is not with cat
        + Ben is not with dog
      Added clue 2: Ann is not with dog
      Contradiction! These clues can't all be true:
        clue 1: Ann is with dog
        clue 2: Ann is not with dog
           red  blue  |  dog  cat
      Ann  .    .     |  !    !
      Ben  .    .     |  !    !

      dog  .    .
      cat  .    .
      Contradiction! These clues can't all be true:
        clue 1: Ann is with dog
        clue 2: Ann is not with dog
      The old helper agrees.
      Step 1: Ann is with dog
        reason: clue 1: Ann is with dog
      Step 1: Ann is not with dog
        reason: clue 2: Ann is not with dog
      Withdrew clue 2: Ann is not with dog
        The grid is unchanged.

      """
    expect run_command("", input) == CommandResult { stdout }
  })
}

test "a refused line is reported with its file, and uses up no number" with scenarios {
  with_tool(() => {
    lists = """
      people Ann Ben Cy
      pets dog cat owl
      houses red green blue
      """
    write_file("names.txt", lists)
    draft = """
      add Ann is left of Ben
      add Ann is with fox
      add Ann is with Ben
      add red is left of blue
      """
    write_file("draft.txt", draft)
    input = """
      mark Ann is left of Ben
      withdraw 2
      add cat is with blue
      clues
      """
    stdout = """
      Added clue 1: Ann is left of Ben
      Added clue 2: cat is in blue
      clue 1: Ann is left of Ben
      clue 2: cat is in blue

      """
    stderr = """
      clues: draft.txt:2: nothing is named fox
      clues: draft.txt:3: two people, two pets or two houses are never paired
      clues: draft.txt:4: the order of the houses is already known
      clues: -:1: a mark is A is with B, or A is not with B
      clues: -:2: there's no clue 2

      """
    expect run_command("-q names.txt draft.txt -", input)
      == CommandResult { exit_code: 1, stdout, stderr }
  })
}

test "the files before one that can't be read are still run" with scenarios {
  with_tool(() => {
    first = """
      people Ann Ben Cy
      pets dog cat owl
      houses red green blue
      add Ann is with dog
      undo
      """
    write_file("first.txt", first)
    input = "clues\n"
    stdout = "Added clue 1: Ann is with dog\n"
    stderr = """
      clues: first.txt:5: expected add CLUE, withdraw NUMBER, restore NUMBER, why MARK, mark MARK, hint, sheet, grid, clues or check
      clues: "missing.txt": no such file or folder

      """
    expect run_command("--quiet first.txt missing.txt -", input)
      == CommandResult { exit_code: 2, stdout, stderr }
  })
}

test "mended lists start a puzzle, and hints solve one with a single house" with scenarios {
  with_tool(() => {
    input = """
      people Ann Ben
      pets dog
      houses red
      hint
      people Ann
      pets cat
      check
      hint
      hint
      hint
      hint
      """
    stdout = """
      The clues have exactly one answer.
      Hints solve it without supposing.
      Hint: Ann is with dog
        reason: it's the only choice left
      Hint: Ann is in red
        reason: it's the only choice left
      Hint: dog is in red
        reason: it's the only choice left
      The puzzle is solved!

      """
    stderr = """
      clues: -:3: there must be as many pets and houses as people
      clues: -:4: name the people, pets and houses first
      clues: -:6: the names can't change once they're set

      """
    expect run_command("", input) == CommandResult { exit_code: 1, stdout, stderr }
  })
}

test "hint, mark and check all blame a crowd that has too few choices" with scenarios {
  with_tool(() => {
    input = """
      people Ann Ben Cy Di Ed
      pets dog cat owl fish hen
      houses red green blue white pink
      add Di is in red
      add Ann is with dog or cat
      add Ben is with dog or cat
      add Cy is with dog or cat
      hint
      mark Di is in red
      check
      withdraw 3
      check
      """
    stdout = """
      Added clue 1: Di is in red
      Added clue 2: Ann is with dog or cat
      Added clue 3: Ben is with dog or cat
      Added clue 4: Cy is with dog or cat
      Contradiction! These clues can't all be true:
        clue 2: Ann is with dog or cat
        clue 3: Ben is with dog or cat
        clue 4: Cy is with dog or cat
      Contradiction! These clues can't all be true:
        clue 2: Ann is with dog or cat
        clue 3: Ben is with dog or cat
        clue 4: Cy is with dog or cat
      Contradiction! These clues can't all be true:
        clue 2: Ann is with dog or cat
        clue 3: Ben is with dog or cat
        clue 4: Cy is with dog or cat
      Contradiction! These clues can't all be true:
        clue 2: Ann is with dog or cat
        clue 3: Ben is with dog or cat
        clue 4: Cy is with dog or cat
      Withdrew clue 3: Ben is with dog or cat
      The clues have more than one answer.

      """
    expect run_command("--quiet", input) == CommandResult { stdout }
  })
}

test "why goes on from a supposition by plain steps" with scenarios {
  with_tool(() => {
    input = """
      people Ann Ben Cy
      pets dog cat owl
      houses red green blue
      add Ben is next to Cy
      add Ann is not in red
      why Ann is in blue
      why Ann is with dog
      """
    stdout = """
      Added clue 1: Ben is next to Cy
      Added clue 2: Ann is not in red
      Step 1: Ann is not in red
        reason: clue 2: Ann is not in red
      Step 2: Ann is not in green
        suppose: Ann is in green
        then: Ben is not in green
          reason: a tick crosses out the rest of its row and column
          using: Ann is in green
        then: Cy is not in green
          reason: a tick crosses out the rest of its row and column
          using: Ann is in green
        then: Ben is not in red
          reason: clue 1: Ben is next to Cy
          using: Cy is not in green
        then: Cy is not in red
          reason: clue 1: Ben is next to Cy
          using: Ben is not in green
        then: Ann is in red
          reason: it's the only choice left
          using: Ben is not in red
          using: Cy is not in red
        but: Ann is not in red
      Step 3: Ann is in blue
        reason: it's the only choice left
        using: Ann is not in red, green
      That isn't in the grid.

      """
    expect run_command("--quiet", input) == CommandResult { stdout }
  })
}

test "what changed during a contradiction is listed when it ends" with scenarios {
  with_tool(() => {
    input = """
      people Ann Ben Cy
      pets dog cat owl
      houses red green blue
      add Ann is not in red
      add Cy is with dog or cat
      add Cy is with owl
      withdraw 1
      add Ben is not in blue
      add Ann is not in red
      withdraw 3
      """
    stdout = """
      Added clue 1: Ann is not in red
        + Ann is not in red
      Added clue 2: Cy is with dog or cat
        + Cy is not with owl
      Added clue 3: Cy is with owl
      Contradiction! These clues can't all be true:
        clue 2: Cy is with dog or cat
        clue 3: Cy is with owl
      Withdrew clue 1: Ann is not in red
      Contradiction! These clues can't all be true:
        clue 2: Cy is with dog or cat
        clue 3: Cy is with owl
      Added clue 4: Ben is not in blue
      Contradiction! These clues can't all be true:
        clue 2: Cy is with dog or cat
        clue 3: Cy is with owl
      Added clue 5: Ann is not in red
      Contradiction! These clues can't all be true:
        clue 2: Cy is with dog or cat
        clue 3: Cy is with owl
      Withdrew clue 3: Cy is with owl
        + Ben is not in blue
        = Ann is not in red

      """
    expect run_command("", input) == CommandResult { stdout }
  })
}
