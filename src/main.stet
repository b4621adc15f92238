// The `pins` command. This is the only module that reads a file or prints.
import cli
import io
import system
import time { Date }
import zone
import ./card
import ./course { Course }
import ./dates { BadDate, DayCount }
import ./pacing { Figures }
import ./plan { Mistake }

// Prints a golf course's daily hole placement cards from its rotation file.
type Command =
  | print(file: cli.File, date: List<Date>, Print)  // print the card for each date, or for today
  | check(file: cli.File)  // look for mistakes in the file, and print no cards

data Print {
  days: DayCount = 1,  // print this many days in a row from each date
  // round to whole distances and 5 degrees for pacing, except onto steep or resting ground
  round: Bool,
}

Command is cli.Cli
Print is cli.Cli

data BadFile { name: Text, mistakes: List<Mistake> }

// The only cards are those that `run` has `print_cards` print.
claim never uses card.render except [print_cards]
claim never uses print_cards except [run]
claim never uses Console.print except [print_cards, print_summary, cli.read, cli.report]

fn load(file: cli.File) -> Course {
  claim never panics

  // The course comes from the whole text of this file, just as it was read.
  claim if succeeds {
    any io.read_text(path, _) returned text {
      path == file.path()
        and plan.parse(text) returns written
        and course.check(written) returns checked
        and result == checked
    }
  }

  // A file is only refused for what's wrong with that text.
  claim if fails {
    io.read_text failed _ or plan.parse failed _ or course.check failed _
  }

  claim before plan.parse(text) { io.read_text returned text }
  claim before course.check(written) { plan.parse returned written }

  // Every mistake that's found is passed on, with its own line and green.
  claim every plan.parse failed mistake { fails BadFile { mistakes, .. } and mistakes == [mistake] }
  claim every course.check failed rejected {
    fails BadFile { mistakes, .. }
      and mistakes.size == rejected.faults.size
      and every at, fault in rejected.faults {
        mistakes[at].line == fault.line and mistakes[at].green == fault.green
      }
  }

  text = io.read_text(file.path())
  written = plan.parse(text) catch mistake {
    fail BadFile { name: file.text(), mistakes: [mistake] }
  }

  course.check(written) catch rejected {
    fail BadFile { name: file.text(), mistakes: rejected.faults.map(fault => fault.mistake()) }
  }
}

// Uses the local date, since a crew that starts at dawn may be a day ahead of UTC.
fn today() -> Date { zone.local(system.time_zone()).to_local(Clock.now()).date }

fn print_cards(checked: Course, given: [Date], days: DayCount, figures: Figures) {
  claim never panics

  claim before dates.requested(firsts, count, start) {
    count == days
      and start == checked.header.start
      and if given.is_empty() {
        any today returned date { firsts == [date] }
      } else {
        firsts == given
      }
  }

  // Each date gets its card, in order, and nothing else is printed but the lines to cut along.
  claim before card.render(shown, date, shown_figures) {
    shown == checked
      and shown_figures == figures
      and last dates.requested returned all
      and all.get(card.render.calls.size) == date
  }

  // Cards and cut lines take turns, so no card is printed twice.
  claim before Console.print(text) {
    if Console.print.calls.size % 2 == 1 {
      text == card.cut_line
    } else {
      last card.render returned text
        and Console.print.calls.size == 2 * (card.render.calls.size - 1)
    }
  }

  claim after card.render returned text { Console.print(text) called }
  claim if succeeds {
    last dates.requested returned all and card.render.calls.size == all.size
  }

  claim if fails { Console.print never called }
  claim if fails { today failed _ or dates.requested failed _ }

  firsts: List<Date> = if given.is_empty() { [today()] } else { copy given }
  requested = dates.requested(firsts, days, checked.header.start)
  for at, date in requested {
    invariant card.render.calls.size == at
    invariant Console.print.calls.size == max(2 * at - 1, 0)

    if at > 0 { Console.print(card.cut_line) }
    Console.print(card.render(checked, date, figures))
  }
}

fn print_summary(checked: Course) {
  greens = checked.greens.size.with_noun("green", "greens")
  holes = checked.greens.sum(green => green.written.holes.size).with_noun("position", "positions")
  zones =
    checked.greens.sum(green => green.written.zones.size).with_noun("steep zone", "steep zones")
  Console.print("{greens}, {holes} and {zones}. No hole is on steep ground.")
}

fn run(command: Command) {
  claim before print_cards(checked, given, days, figures) {
    command is :print(file, asked, options)
      and load(file) returned checked
      and given == asked
      and days == options.days
      and (figures is :rounded) == options.round
  }

  claim before print_summary(checked) { command is :check(file) and load(file) returned checked }
  claim if succeeds and command is :print(_, _, _) { print_cards.calls.size == 1 }

  // Any mistake, in the file or in a date, stops every card.
  claim if fails { Console.print never called }
  claim if fails { load failed _ or print_cards failed _ }

  match command {
    :print(file, given, options) => {
      figures: Figures = if options.round { :rounded } else { :surveyed }
      print_cards(load(file), given, options.days, figures)
    }
    :check(file) => print_summary(load(file))
  }
}

fn report(exit_code: u8, messages: [Text]) -> u8 {
  claim never panics
  claim result == exit_code
  claim Log.line.calls.size == messages.size

  for message in messages { Log.line("pins: {system.unquoted_line(message)}") }
  exit_code
}

fn main() -> u8 {
  claim before run(command) { cli.read<Command> returned command }

  // A failure never passes for a success, and each mistake in the file gets a line.
  claim if run returned _ { result == 0 }
  claim every run failed failure {
    result == if failure is BadFile(_) { 1 } else { 2 }
  }

  claim after run failed BadFile(bad) { Log.line.calls.size == bad.mistakes.size }

  command = cli.read<Command>("pins") catch e { return cli.report(e) }
  run(command) catch failure {
    return match failure {
      BadFile(bad) => report(1, bad.mistakes.map(mistake => "{bad.name}: {mistake}"))
      BadDate(e) => report(2, ["{e}"])
      zone.UnknownZone(e) => report(2, ["can't tell today's date: {e}"])
      io.Error(e) => report(2, [e.unquoted()])
    }
  }

  0
}
