// These tests run the real main on a simulated machine.
import server/scenarios { CommandResult, run_command }

fn with_file(contents: Str, scene: fn()) {
  scenarios.run(main, autostart: false, files: [("in.csv", contents)], scene)
}

test "the summary says what was read, from a file or standard input" with scenarios {
  csv = "name,x\na,1\nb,oops\nc,3\n"
  expected = """
    Read 3 rows, with 1 numeric column.
    Text counts as blank in 1 cell of x, from line 3.

    """
  with_file(csv, () => {
    expect run_command("in.csv") == CommandResult { stdout: expected }
    expect run_command("-", input: csv) == CommandResult { stdout: expected }
  })
}

test "input that can't be read exits with 2" with scenarios {
  with_file("a,b\n1,2\n3,4,5\n", () => {
    expect run_command("x")
      == CommandResult { exit_code: 2, stderr: "formulas: \"x\": no such file or folder\n" }
    expect run_command("in.csv") == CommandResult {
      exit_code: 2,
      stderr: "formulas: in.csv: line 3 has 3 cells, but the header has 2\n",
    }

    expect run_command("").exit_code == 2
  })
}
