// What the test files share. Nothing here works out an answer, so the models may use it too.
import time { Date }
import server/scenarios { CommandResult, run_command }
import ./main

pub fn on(date: Str) -> Date { Date.parse(date) else panic("that's a date") }

// Runs `scene` on a simulated machine that has the command, and this file as course.txt.
pub fn with_course(file: Str, scene: fn()) {
  scenarios.run(main.main, autostart: false, files: [("course.txt", file.bytes)], scene)
}

pub fn expect_result(file: Str, command: Str, expected: CommandResult) {
  with_course(file, () => { expect run_command(command) == expected })
}

pub fn expect_cards(file: Str, command: Str, cards: Str) {
  expect_result(file, command, CommandResult { stdout: cards })
}

// What the command gives when course.txt has just this one mistake.
pub fn refused(error: Str) -> CommandResult {
  CommandResult { exit_code: 1, stderr: "pins: course.txt: {error}\n" }
}
