// The command that drives the library in cruise/. It reads a history, and never changes it.
import cli
import io
import printf
import system
import time { Date }
import zone
import ./cruise/account { Account }
import ./cruise/history
import ./cruise/event { Cancel, Move }
import ./cruise/money { Amount, PositiveAmount }
import ./cruise/names { Name }
import ./quoting
import ./statement
import ./tracing

// Follows cruise fares through moves, cancellations and credits.
data Options {
  on: Date?,  // the day to answer for, if it isn't today
  command: Command,
}

type Command =
  | statement(file: cli.File)  // show where all the money is
  | trace(file: cli.File)  // follow each payment through what it became
  | quote_cancel(file: cli.File, booking: Name, CancelOptions)  // say what canceling would return
  | quote_move(file: cli.File, booking: Name, sails: Date, MoveOptions)  // say what moving would do

data CancelOptions {
  as_credit: Bool,  // take refundable money as credit
}

data MoveOptions {
  fare: PositiveAmount?,   // the new fare, if it changes
  ladder: Name?,           // the new ladder, if it changes
  taxes: Amount?,          // the new taxes and port fees, if they change
  leave_promotions: Bool,  // take off any promotion that doesn't allow the new sailing
}

Options is cli.Cli { on as "--on DATE", command as "COMMAND" }

MoveOptions is cli.Cli {
  fare as "--fare AMOUNT", ladder as "--ladder NAME", taxes as "--taxes AMOUNT"
}

fn today() -> Date { zone.local(system.time_zone()).to_local(Clock.now()).date }

fn load(file: cli.File, day: Date) -> Account {
  loaded = history.replay(io.read(file.path()))
  loaded.check_not_past(day)
  loaded
}

fn report(options: Options) -> List<Text> {
  day = options.on else today()
  match options.command {
    :statement(file) => statement.lines(load(file, day), day)
    :trace(file) => tracing.lines(load(file, day), day)
    :quote_cancel(file, booking, choice) => {
      cancel = Cancel { booking, as_credit: choice.as_credit }
      quoting.lines(load(file, day), day, :cancel(cancel))
    }
    :quote_move(file, booking, sails, change) => {
      MoveOptions { fare, ladder, taxes, leave_promotions } = change
      move = Move { booking, sails, fare, ladder, taxes, leave_promotions }
      quoting.lines(load(file, day), day, :move(move))
    }
  }
}

fn main() -> u8 {
  options = cli.read<Options>("cruise") catch e { return cli.report(e) }
  lines = report(options) catch e { return io.report(1, "cruise: {system.unquoted_line("{e}")}") }

  // The names in a history are other people's text.
  for line in lines { Console.print(printf.replace_control_chars(line)) }
  0
}
