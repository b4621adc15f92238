// These tests run the real main on a simulated machine.
import server/scenarios { CommandResult, run_command, write_file }

const example: [u8] = embed "../examples/heron-point.txt"

const faulty = """
  start 2027-04-01
  units yards
  green 1
    reference 350
    steep 4 to 9 bearing 340 to 20
    hole 5 angle 180
    hole 5 angle 10
  green 2
    hole 5 angle 180
  """

const faulty_errors = """
  pins: faulty.txt: line 7: green 1: the hole at distance 5, compass bearing 0, is in or on the edge of the steep zone on line 5
  pins: faulty.txt: line 8: green 2: no reference; add its compass bearing on a line like "reference 350"

  """

fn with_tool(scene: fn()) {
  files = [("heron.txt", example), ("faulty.txt", faulty.bytes)]
  scenarios.run(main, autostart: false, files: files, scene)
}

test "check says what it found in a good file" with scenarios {
  with_tool(() => {
    expect run_command("check heron.txt") == CommandResult {
      stdout: "3 greens, 9 positions and 3 steep zones. No hole is on steep ground.\n",
    }
  })
}

test "mistakes in the file are listed, with exit code 1" with scenarios {
  with_tool(() => {
    expect run_command("check faulty.txt") == CommandResult { exit_code: 1, stderr: faulty_errors }

    write_file("typo.txt", "green 3\nhole 5 at 90\n")
    expect run_command("check typo.txt") == CommandResult {
      exit_code: 1,
      stderr: "pins: typo.txt: line 2: green 3: expected a line like \"hole 5.5 angle 90\"\n",
    }
  })
}

test "a file that can't be read gives exit code 2" with scenarios {
  with_tool(() => {
    expect run_command("check none.txt")
      == CommandResult { exit_code: 2, stderr: "pins: none.txt: no such file or folder\n" }

    write_file("latin1.txt", [0xb0])
    expect run_command("check latin1.txt")
      == CommandResult { exit_code: 2, stderr: "pins: latin1.txt: it isn't UTF-8 text\n" }
  })
}
