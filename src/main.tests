// These tests run the real main on a simulated machine.
import server/scenarios { CommandResult, run_command, start_command, write_file }

const trio = "radio a c start=eager\nradio b leaves=20\nchain a b c\n"

fn with_tool(scene: fn()) {
  scenarios.run(main, autostart: false, files: [("trio", trio)], scene)
}

test "a layout comes from a file or from standard input" with scenarios {
  with_tool(() => {
    result = run_command("trio")
    expect result.exit_code == 0 and result.stdout.starts_with("3 radios, 2 links, 40 cycles")
    expect result.stdout.contains("0.000000  a's beacon was lost at b to c's beacon")
    expect run_command("-", input: trio) == result
  })
}

test "every option reaches the simulation" with scenarios {
  option = each(
    "--cycles 30",
    "--seed 2",
    "--loss 12.5",
    "--drift 0",
    "--beacon 500",
    "--guard 3000",
    "--patience 3",
    "--every 5",
  )
  with_tool(() => {
    result = run_command("trio {option}")
    expect result.exit_code == 0
    expect result.stdout.lines()[2..] != run_command("trio").stdout.lines()[2..]
  })
}

test "the command runs just the simulation that its options ask for" with scenarios {
  usual = Setup { cycles: 40, seed: 1, loss: 0.0, max_drift: 20, beacon_length: 2000, patience: 8 }
  (options, setup, style) = each(
    ("", usual, Style {}),
    (
      "--cycles 30 --seed 2 --loss 12.5 --drift 900 --beacon 500 --guard 3000 --patience 5",
      Setup {
        cycles: 30,
        seed: 2,
        loss: 12.5,
        max_drift: 900,
        beacon_length: 500,
        guard: 3000,
        patience: 5,
      },
      Style {},
    ),
    (
      "--guard 0 --drift 5000 --every 7 --near c --all-collisions",
      Setup { ..usual, guard: 0, max_drift: 5000 },
      Style { cycles_per_row: 7, near: 1, lists_every_collision: true },
    ),
  )
  expected = report.run(Network.new(layouts.parse(trio), setup), style)
  with_tool(() => {
    expect run_command("trio {options}") == CommandResult { exit_code: 0, stdout: expected }
  })
}

test "--all-collisions lists more than the first ten" with scenarios {
  with_tool(() => {
    crowd = "radio a b c d e f g h i j k l start=eager\nlink a b c d e f g h i j k l"
    expect run_command("- --cycles 1", input: crowd).stdout.count(" was lost at ") == 10
    expect run_command("- --cycles 1 --all-collisions", input: crowd).stdout.count(" was lost at ")
      >= 12
  })
}

test "an option that's out of range is refused" with scenarios {
  option =
    each("--cycles 0", "--loss 101", "--loss nan", "--drift -1", "--beacon 0", "--patience 2")
  with_tool(() => {
    result = run_command("trio {option}")
    expect result.exit_code == 2 and result.stdout == ""
    expect result.stderr.contains(option.cut(' ').0)
  })
}

test "--near draws one neighborhood, and still counts everyone's airtime" with scenarios {
  with_tool(() => {
    layout = "radio x y z Q\nchain x y z Q"
    (pictures, airtime) = run_command("- --near x", input: layout).stdout.cut_text("Collisions")
    expect pictures.contains("=z=") and not pictures.contains("Q")
    expect airtime == run_command("-", input: layout).stdout.cut_text("Collisions").1
  })
}

test "--near is refused if it names no radio" with scenarios {
  refusal = CommandResult {
    exit_code: 2,
    stderr: "radios: --near names no radio in the layout (see --help)\n",
  }

  with_tool(() => {
    expect run_command("trio --near x") == refusal
    expect run_command("- --near c", input: "radio a b\nlink a b\n") == refusal
  })
}

test "a layout that's missing or wrong is refused" with scenarios {
  with_tool(() => {
    expect run_command("x")
      == CommandResult { exit_code: 2, stderr: "radios: \"x\": no such file or folder\n" }
    expect run_command("-", input: "radio a\nradio a")
      == CommandResult { exit_code: 1, stderr: "radios: line 2: there's already a radio named a\n" }
    write_file("latin1", concat(["radio caf", [0xe9]]))
    expect run_command("latin1")
      == CommandResult { exit_code: 1, stderr: "radios: the layout isn't UTF-8\n" }
    expect run_command("-", input: "# nothing")
      == CommandResult { exit_code: 1, stderr: "radios: the layout has no radios\n" }
  })
}

test "a wrong weight, change or place is a mistake in the layout" with scenarios {
  (input, message) = each(
    (
      "radio a weight=100\nradio b weight=101\nlink a b\n",
      "line 2: weight must be a whole number from 0 to 100",
    ),
    (
      "radio a b\nlink a b\nchange a weight=2\n",
      "line 3: expected change NAME... weight=N at=CYCLE",
    ),
    (
      "radio a\nchange a camera weight=2 at=5\nradio camera\n",
      "line 2: no earlier line has a radio named camera",
    ),
    (
      "radio a\nradio gateway place=fixed\nlink a gateway\n",
      "line 2: place must be steady or free",
    ),
    (
      "radio a gateway\nlink a gateway\nchange gateway place=steady at=5\n",
      "line 3: expected change NAME... weight=N at=CYCLE",
    ),
  )
  with_tool(() => {
    expect run_command("-", input: input)
      == CommandResult { exit_code: 1, stderr: "radios: {message}\n" }
  })
}

test "a reader that goes away ends the tool with 141" with scenarios {
  with_tool(() => {
    process = start_command("trio")
    process.close_output()
    expect process.wait_for_exit(1m) == 141
  })
}
