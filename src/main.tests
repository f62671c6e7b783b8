// These tests run the real main on a simulated machine.
import server/scenarios { CommandResult, run_command, start_command }

const trio = "radio a c start=eager\nradio b leaves=20\nchain a b c\n"

fn with_tool(scene: fn()) {
  scenarios.run(main, autostart: false, files: [("trio", trio)], scene)
}

test "a layout comes from a file or from standard input" with scenarios {
  with_tool(() => {
    result = run_command("trio")
    expect result.exit_code == 0 and result.stdout.starts_with("3 radios, 2 links, 40 cycles")
    expect result.stdout.contains("0.000000  a's beacon was lost at b to c's beacon")
    expect run_command("-", input: trio) == result
  })
}

test "every option reaches the simulation" with scenarios {
  option = each(
    "--cycles 30",
    "--seed 2",
    "--loss 12.5",
    "--drift 0",
    "--beacon 500",
    "--guard 3000",
    "--patience 3",
    "--every 5",
  )
  with_tool(() => {
    result = run_command("trio {option}")
    expect result.exit_code == 0
    expect result.stdout.lines()[2..] != run_command("trio").stdout.lines()[2..]
  })
}

test "an option that's out of range is refused" with scenarios {
  option =
    each("--cycles 0", "--loss 101", "--loss nan", "--drift -1", "--beacon 0", "--patience 2")
  with_tool(() => {
    result = run_command("trio {option}")
    expect result.exit_code == 2 and result.stdout == ""
    expect result.stderr.contains(option.cut(' ').0)
  })
}

test "--near draws one neighborhood, and still counts everyone's airtime" with scenarios {
  with_tool(() => {
    layout = "radio x y z Q\nchain x y z Q"
    (pictures, airtime) = run_command("- --near x", input: layout).stdout.cut_text("Collisions")
    expect pictures.contains("=z=") and not pictures.contains("Q")
    expect airtime == run_command("-", input: layout).stdout.cut_text("Collisions").1
    expect run_command("trio --near x") == CommandResult {
      exit_code: 2,
      stderr: "radios: --near names no radio in the layout (see --help)\n",
    }
  })
}

test "a layout that's missing or wrong is refused" with scenarios {
  with_tool(() => {
    expect run_command("x")
      == CommandResult { exit_code: 2, stderr: "radios: \"x\": no such file or folder\n" }
    expect run_command("-", input: "radio a\nradio a")
      == CommandResult { exit_code: 1, stderr: "radios: line 2: there's already a radio named a\n" }
    expect run_command("-", input: "# nothing")
      == CommandResult { exit_code: 1, stderr: "radios: the layout has no radios\n" }
  })
}

test "a reader that goes away ends the tool with 141" with scenarios {
  with_tool(() => {
    process = start_command("trio")
    process.close_output()
    expect process.wait_for_exit(1m) == 141
  })
}
