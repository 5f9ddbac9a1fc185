// The `rollout` command. This is the only module that reads files or prints.
import cli
import io
import system
import ./checker
import ./rollouts { Rollout }

// Chooses which devices get each wave of a firmware update.
type Command =
  | check(rollout: cli.File)  // check a rollout file's syntax and types

Command is cli.Cli

// Each case holds the message for the user.
type Failure = rejected(Text) | cannot_run(Text) | output_lost(Text)

// One wrong declaration can cause thousands of errors, which would scroll the first out of sight.
const max_errors_shown = 20

fn rejection<T>(errors: [T], render: fn(T) -> Text) -> Failure {
  var lines = errors.first_items(max_errors_shown).map(error => render(error))
  if errors.size > lines.size { lines.push("... and {errors.size - lines.size} more") }
  :rejected(lines.join("\n"))
}

fn load_rollout(file: cli.File) -> Rollout {
  text = io.read_text(file.path()) catch e { fail Failure.cannot_run("{e}") }
  source = text.trim_prefix("\u{feff}")  // Some editors begin a file with a byte-order mark.
  checker.compile(source) catch rejected {
    fail rejection(rejected.mistakes, mistake => mistake.render(file.text(), source))
  }
}

// Returns the whole output, so that a command that fails prints none of it.
fn answer(command: Command) -> Text {
  match command {
    :check(file) => {
      rollout = load_rollout(file)
      "{file.text()}: no mistakes in {rollout.waves.size.with_noun("wave", "waves")}\n"
    }
  }
}

fn run(command: Command) {
  output = answer(command)
  io.with_stdout(add => add(output)) catch e {
    fail Failure.output_lost("the output is incomplete: {e.text()}")
  }
}

fn main() -> u8 {
  command = cli.read<Command>("rollout") catch e { return cli.report(e) }
  run(command) catch failure {
    return match failure {
      :rejected(errors) => {
        io.print_error(errors)
        1
      }
      :cannot_run(message) => io.report(2, "rollout: {system.unquoted_line(message)}")
      :output_lost(message) => io.report(3, "rollout: {system.unquoted_line(message)}")
    }
  }

  0
}
