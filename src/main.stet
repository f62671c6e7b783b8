// The command: it reads a layout, simulates it and prints the report.
import cli
import io
import system
import ./layouts { Layout, Percent }
import ./network { Cycles, Network, Setup }
import ./report { Style }
import ./settings { BeaconLength, MaxDrift, Patience }
import ./slots { Length }

// The rest of the defaults are Setup's. Its clocks are true unless it's told otherwise, but a user
// expects those of real sensors, whose crystals are off by up to about 20 ppm.
const defaults = Setup { cycles: 40, max_drift: 20 }

// Simulates radios that spread their turns around a cycle of a million ticks.
data Options {
  layout: cli.FileOrDash,  // the radios and their links, or - for standard input
  cycles: Cycles = defaults.cycles,  // how long to run
  seed: Int = defaults.seed,  // the same seed gives the same run
  loss: Percent = defaults.loss,  // the beacons that each link loses, unless the layout says
  drift: MaxDrift = defaults.max_drift,  // the most that a clock is off by, unless the layout says
  beacon: BeaconLength = defaults.beacon_length,  // how long a beacon takes
  guard: Length?,  // the silence at each end of a slot, by default enough for the worst drift
  patience: Patience = defaults.patience,  // the silence after which a neighbor is forgotten
  every_nth: Cycles?,  // draw every Nth cycle, by default enough for about 50 rows
  near: Text?,  // draw only this radio and those within two hops of it
  all_collisions: Bool,  // list every collision, and not just the first ten
}

Options is cli.Cli {
  layout as "LAYOUT"
  loss as "--loss PERCENT"
  drift as "--drift PPM"
  beacon as "--beacon TICKS"
  guard as "--guard TICKS"
  every_nth as "--every N"
  near as "--near RADIO"
  patience as "--patience CYCLES"
}

fn Options.setup(self) -> Setup {
  Setup {
    cycles: @cycles,
    seed: @seed,
    loss: @loss,
    max_drift: @drift,
    beacon_length: @beacon,
    guard: @guard,
    patience: @patience,
  }
}

fn Options.style(self, layout: Layout) -> Style {
  var style = Style { cycles_per_row: @every_nth, lists_every_collision: @all_collisions }
  if @near is some(name) {
    style.near = layout.stations.find_where(station => station.name == name)
      else fail cli.invalid("radios", "--near names no radio in the layout")
  }

  style
}

fn report_error(exit_code: u8, message: Str) -> u8 {
  io.report(exit_code, "radios: {system.unquoted_line(message)}")
}

fn main() -> u8 {
  options = cli.read<Options>("radios") catch e { return cli.report(e) }
  bytes = io.reader_or_stdin(options.layout.path()).read_all() catch e {
    return report_error(2, "{e}")
  }

  text = bytes.utf8() else return report_error(1, "the layout isn't UTF-8")
  layout = layouts.parse(text) catch e {
    return report_error(1, "line {e.line_number}: {e.message}")
  }

  if layout.stations.is_empty() { return report_error(1, "the layout has no radios") }
  style = options.style(layout) catch e { return cli.report(e) }
  output = report.run(Network.new(layout, options.setup()), style)
  io.with_stdout(add => add(output)) catch e {
    return report_error(3, "the output is incomplete: {e.text()}")
  }

  0
}
