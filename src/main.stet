// The `pins` command. This is the only module that reads a file or prints.
import cli
import io
import system
import ./course { Course }
import ./plan { Mistake }

// Prints a golf course's daily hole placement cards from its rotation file.
type Command =
  | check(file: cli.File)  // look for mistakes in the file, and print no cards

Command is cli.Cli

data BadFile { name: Text, mistakes: List<Mistake> }

fn load(file: cli.File) -> Course {
  text = io.read_text(file.path())
  written = plan.parse(text) catch mistake {
    fail BadFile { name: file.text(), mistakes: [mistake] }
  }

  course.check(written) catch rejected {
    fail BadFile { name: file.text(), mistakes: rejected.faults.map(fault => fault.mistake()) }
  }
}

fn print_summary(checked: Course) {
  greens = checked.greens.size.with_noun("green", "greens")
  holes = checked.greens.sum(green => green.holes.size).with_noun("position", "positions")
  zones = checked.greens.sum(green => green.zones.size).with_noun("steep zone", "steep zones")
  Console.print("{greens}, {holes} and {zones}. No hole is on steep ground.")
}

fn run(command: Command) {
  match command {
    :check(file) => print_summary(load(file))
  }
}

fn print_error(message: Str) { Log.line("pins: {system.unquoted_line(message)}") }

fn main() -> u8 {
  command = cli.read<Command>("pins") catch e { return cli.report(e) }
  run(command) catch failure {
    match failure {
      BadFile(bad) => {
        for mistake in bad.mistakes { print_error("{bad.name}: {mistake}") }
        return 1
      }
      io.Error(e) => {
        print_error(e.unquoted())
        return 2
      }
    }
  }

  0
}
