// fragments run SCRIPT
// fragments storm [--seed N]
import cli
import io
import system
import ./layout { DataCount, Layout, ParityCount, StandInDelay, SubstituteCount, max_fragments }
import ./script { Script }
import ./storm
import ./transcript
import ./wording { stand_in_delay_range }

// Simulates storage nodes that hold parity-protected fragments of mixed versions.
data Options {
  quiet: Bool,  // print only the reports, and when settle gives up
  command: Command,
}

type Command =
  | run(script: cli.FileOrDash)  // run a script, or standard input for -
  | storm(StormOptions)          // make up uploads and faults, and then let the nodes recover

data StormOptions {
  seed: u32 = 1,                     // the same seed gives the same storm
  incidents: u32 = 40,               // how many uploads, reads and faults there are
  needed: DataCount = 4,             // data fragments in each version
  parity: ParityCount = 2,           // parity fragments in each version
  substitutes: SubstituteCount = 2,  // nodes that hold fragments for unreachable homes
  stand_in_after: StandInDelay?,     // ticks until substitutes stand in for a silent home
  print_script: Bool,                // print the storm as a script, and don't run it
} where needed + parity <= max_fragments, "--data and --parity add up to more than 256"

Options is cli.Cli { quiet as "-q --quiet", command as "COMMAND" }
StormOptions is cli.Cli { needed as "--data" }

fn storm_script(options: StormOptions) -> Script {
  shape = Layout {
    needed: options.needed,
    parity: options.parity,
    substitutes: options.substitutes,
    stand_in_after: options.stand_in_after,
  }

  steps =
    storm.incidents(shape, options.seed, options.incidents) + [:report] + storm.recovery(shape)
  Script { layout: shape, seed: options.seed, steps }
}

fn read_script(file: cli.FileOrDash) -> Script {
  script.parse(io.reader_or_stdin(file.path()).read_all().utf8_lossy())
}

// cli gives the range only for a value that fits in an Int.
fn with_delay_range(e: cli.Error) -> cli.Error {
  if "{e.name}" != "--stand-in-after" or e.reason is :unknown_option { return e }
  cli.invalid("fragments", "{e.name} {system.unquoted_line(stand_in_delay_range)}")
}

fn main() -> u8 {
  options = cli.read<Options>("fragments") catch e { return cli.report(with_delay_range(e)) }
  chosen = match options.command {
    :storm(settings) => storm_script(settings)
    :run(file) => read_script(file) catch e {
      return match e {
        io.Error(reason) => io.report(2, "fragments: {reason}")
        script.Invalid(invalid) => {
          message = system.unquoted_line(invalid.message)
          io.report(2, "fragments: line {invalid.line_number}: {message}")
        }
      }
    }
  }

  if options.command is :storm(settings) and settings.print_script {
    Console.print(chosen.text().trim_end())
  } else {
    transcript.run(chosen, options.quiet, line => Console.print(line))
  }

  0
}
