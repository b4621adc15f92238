// Runs the examples in README.md. Each is an indented `$ COMMAND`, with what it prints below it.
import server/scenarios { run_command }
import ./main

const readme: [u8] = embed "../README.md"
const example_files = embed "../examples/"

data Example { command: Text, output: Text = "" }

fn examples_in(page: Str) -> List<Example> {
  var examples = List<Example>()
  for line in page.lines() {
    if line.strip_prefix("    $ ") is some(command) {
      examples.push(Example { command })
    } else if edit examples.last() is some(example) and (line == "" or line.starts_with("    ")) {
      example.output.add("{line.trim_prefix("    ")}\n")
    }
  }

  examples
}

fn output_of(command: Str) -> Text {
  if command.strip_prefix("cat ") is some(path) {
    return scenarios.read_file(path) else panic("the example's file is in examples/")
  }

  ran = run_command(command.strip_prefix("out/pins ") else panic("an example runs cat or pins"))
  ran.stdout + ran.stderr
}

test "each example in README.md runs as it's shown" with scenarios {
  examples = examples_in(readme.utf8() else panic("README.md is UTF-8"))
  expect not examples.is_empty()

  scenarios.run(main.main, autostart: false, () => {
    for (name, bytes) in example_files { scenarios.write_file("examples/{name}", bytes) }
    for example in examples {
      expect output_of(example.command).trim_end() == example.output.trim_end()
    }
  })
}
