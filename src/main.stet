// The `pins` command. This is the only module that reads a file or prints.
import cli
import io
import system
import time { Date }
import zone
import ./card
import ./course { Course }
import ./dates { BadDate, DayCount }
import ./plan { Mistake }

// Prints a golf course's daily hole placement cards from its rotation file.
type Command =
  | print(file: cli.File, date: List<Date>, Print)  // print the card for each date, or for today
  | check(file: cli.File)  // look for mistakes in the file, and print no cards

data Print {
  days: DayCount = 1,  // print this many days in a row from each date
}

Command is cli.Cli
Print is cli.Cli

data BadFile { name: Text, mistakes: List<Mistake> }

fn load(file: cli.File) -> Course {
  text = io.read_text(file.path())
  written = plan.parse(text) catch mistake {
    fail BadFile { name: file.text(), mistakes: [mistake] }
  }

  course.check(written) catch rejected {
    fail BadFile { name: file.text(), mistakes: rejected.faults.map(fault => fault.mistake()) }
  }
}

// Uses the local date, since a crew that starts at dawn may be a day ahead of UTC.
fn today() -> Date { zone.local(system.time_zone()).to_local(Clock.now()).date }

fn print_cards(checked: Course, given: [Date], days: DayCount) {
  firsts: List<Date> = if given.is_empty() { [today()] } else { copy given }
  requested = dates.requested(firsts, days, checked.header.start)
  for at, date in requested {
    if at > 0 { Console.print(card.cut_line) }
    Console.print(card.render(checked, date))
  }
}

fn print_summary(checked: Course) {
  greens = checked.greens.size.with_noun("green", "greens")
  holes = checked.greens.sum(green => green.holes.size).with_noun("position", "positions")
  zones = checked.greens.sum(green => green.zones.size).with_noun("steep zone", "steep zones")
  Console.print("{greens}, {holes} and {zones}. No hole is on steep ground.")
}

fn run(command: Command) {
  match command {
    :print(file, given, options) => print_cards(load(file), given, options.days)
    :check(file) => print_summary(load(file))
  }
}

fn report(exit_code: u8, messages: [Text]) -> u8 {
  for message in messages { Log.line("pins: {system.unquoted_line(message)}") }
  exit_code
}

fn main() -> u8 {
  command = cli.read<Command>("pins") catch e { return cli.report(e) }
  run(command) catch failure {
    return match failure {
      BadFile(bad) => report(1, bad.mistakes.map(mistake => "{bad.name}: {mistake}"))
      BadDate(e) => report(2, ["{e}"])
      zone.UnknownZone(e) => report(2, ["can't tell today's date: {e}"])
      io.Error(e) => report(2, [e.unquoted()])
    }
  }

  0
}
