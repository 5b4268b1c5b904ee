// The command that drives the library in cruise/. It reads a history, and never changes it.
import cli
import io
import printf
import system
import time { Date }
import zone
import ./cruise/account { Account }
import ./cruise/history
import ./statement
import ./tracing

// Follows cruise fares through moves, cancellations and credits.
data Options {
  on: Date?,  // the day to answer for, if it isn't today
  command: Command,
}

type Command =
  | statement(file: cli.File)  // show where all the money is
  | trace(file: cli.File)      // follow each payment through what it became

Options is cli.Cli { on as "--on DATE", command as "COMMAND" }

fn today() -> Date { zone.local(system.time_zone()).to_local(Clock.now()).date }

fn load(file: cli.File, day: Date) -> Account {
  loaded = history.replay(io.read(file.path()))
  loaded.check_not_past(day)
  loaded
}

fn report(options: Options) -> List<Text> {
  day = options.on else today()
  match options.command {
    :statement(file) => statement.lines(load(file, day), day)
    :trace(file) => tracing.lines(load(file, day), day)
  }
}

fn main() -> u8 {
  options = cli.read<Options>("cruise") catch e { return cli.report(e) }
  lines = report(options) catch e { return io.report(1, "cruise: {system.unquoted_line("{e}")}") }

  // The names in a history are other people's text.
  for line in lines { Console.print(printf.replace_control_chars(line)) }
  0
}
