// The `rollout` command. This is the only module that reads files or prints.
import cli
import io
import system
import ./changes { Change, Side }
import ./checker
import ./explanations
import ./inventory
import ./reports
import ./rollouts { Device, Rollout }
import ./text_files
import ./values

// Chooses which devices get each wave of a firmware update.
type Command =
  | check(rollout: cli.File)  // check a rollout file's syntax and types
  | run(rollout: cli.File, inventory: cli.FileOrDash, RunOptions)  // list the selected devices
  | summary(rollout: cli.File, inventory: cli.FileOrDash)  // count the devices in each wave
  | explain(rollout: cli.File, inventory: cli.FileOrDash, id: Text)  // explain a device's outcome
  // show what an edit to a rollout file changes
  | diff(old_rollout: cli.File, new_rollout: cli.File, inventory: cli.FileOrDash, DiffOptions)

data RunOptions {
  wave: Text?,  // print only this wave's ids, one on each line
}

data DiffOptions {
  old_inventory: cli.FileOrDash?,  // run the old rollout on this earlier export
  counts: Bool,  // count the changes in each wave, and don't list them
  sent: Text?,  // list what's still to be sent, if the old waves have gone out through this one
  wave: Text?,  // with --sent, print only the ids that are left in this new wave
  // exit with 4 if a device is dropped, displaced, or added though it was excluded
  only_adds: Bool,
}
  where not counts or sent is none, "--counts can't be given with --sent",
    wave is none or sent is not none, "--wave needs --sent"

Command is cli.Cli
RunOptions is cli.Cli { wave as "--wave NAME" }

DiffOptions is cli.Cli {
  old_inventory as "--old-inventory FILE", sent as "--sent WAVE", wave as "--wave NAME"
}

// Each case holds the message for the user.
type Failure = rejected(Text) | cannot_run(Text) | output_lost(Text) | not_only_adds(Text)

// One wrong declaration can cause thousands of errors, which would scroll the first out of sight.
const max_errors_shown = 20

fn rejection<T>(errors: [T], render: fn(T) -> Text) -> Failure {
  var lines = errors.first_items(max_errors_shown).map(error => render(error))
  if errors.size > lines.size { lines.push("... and {errors.size - lines.size} more") }
  :rejected(lines.join("\n"))
}

fn load_rollout(file: cli.File) -> Rollout {
  text = read_source(file.path()) catch e { fail Failure.cannot_run("{e}") }
  source = text_files.body(text)
  checker.compile(source) catch rejected {
    fail rejection(rejected.mistakes, mistake => mistake.render(file.text(), source))
  }
}

fn read_source(path: Path) -> Text {
  text_files.decode(io.read(path)) else fail io.error(path, :not_utf8)
}

fn load_devices(file: cli.FileOrDash, rollout: Rollout) -> List<Device> {
  parse_devices(file, read_export(file), rollout)
}

fn read_export(file: cli.FileOrDash) -> Text {
  bytes = io.reader_or_stdin(file.path()).read_all() catch e { fail Failure.cannot_run("{e}") }
  text_files.decode(bytes) else fail Failure.cannot_run("{file.text()} isn't UTF-8 text")
}

fn parse_devices(file: cli.FileOrDash, text: Str, rollout: Rollout) -> List<Device> {
  inventory.read(text, rollout.attributes) catch unusable {
    fail rejection(unusable.flaws, flaw => flaw.render(file.text()))
  }
}

// `place` ends the message, to say which file was searched if there are two.
fn find_wave(rollout: Rollout, name: Str, place: Str = "") -> Size {
  rollout.waves.find_where(wave => wave.name == name)
    else fail Failure.cannot_run("there's no wave called {values.quoted(name)}{place}")
}

// What `diff` prints. `last_sent` is one of the old waves, and `wave` is one of the new.
type View = rows | counts | unsent(last_sent: Size) | unsent_ids(last_sent: Size, wave: Size)

// The order of these steps decides which error is reported, if there are several.
fn diff(
  old_file: cli.File,
  new_file: cli.File,
  fleet: cli.FileOrDash,
  options: DiffOptions,
) -> Text {
  refuse_two_dashes(options.old_inventory, fleet)
  old_rollout = load_rollout(old_file)
  new_rollout = load_rollout(new_file)
  view = choose_view(options, old_file, old_rollout, new_file, new_rollout)
  (before, after) = load_sides(old_rollout, options.old_inventory, new_rollout, fleet)
  compare(before, after, view, options.only_adds)
}

fn refuse_two_dashes(old_fleet: cli.FileOrDash?, fleet: cli.FileOrDash) {
  if old_fleet is some(earlier) and earlier.text() == "-" and fleet.text() == "-" {
    fail Failure.cannot_run("only one of the inventories can be -")
  }
}

fn choose_view(
  options: DiffOptions,
  old_file: cli.File,
  old_rollout: Rollout,
  new_file: cli.File,
  new_rollout: Rollout,
) -> View {
  last_sent = options.sent.map(name => find_wave(old_rollout, name, " in {old_file.text()}"))
  only_wave = options.wave.map(name => find_wave(new_rollout, name, " in {new_file.text()}"))
  match (last_sent, only_wave) {
    (some(last), some(wave)) => :unsent_ids(last, wave)
    (some(last), none) => :unsent(last)
    (none, _) => if options.counts { :counts } else { :rows }
  }
}

fn load_sides(
  take old_rollout: Rollout,
  old_fleet: cli.FileOrDash?,
  take new_rollout: Rollout,
  fleet: cli.FileOrDash,
) -> (Side, Side) {
  proved require rollouts.is_well_typed(old_rollout) and rollouts.is_well_typed(new_rollout)

  (old_devices, new_devices) = if old_fleet is some(earlier) {
    (load_devices(earlier, old_rollout), load_devices(fleet, new_rollout))
  } else {
    text = read_export(fleet)  // It may be a pipe, which can only be read once.
    (parse_devices(fleet, text, old_rollout), parse_devices(fleet, text, new_rollout))
  }

  (Side(old_rollout, old_devices), Side(new_rollout, new_devices))
}

fn compare(before: Side, after: Side, view: View, only_adds: Bool) -> Text {
  // Finding the changes takes time, and `--sent` by itself has no use for them.
  needs_changes = only_adds or view is :rows | :counts
  changed = if needs_changes { changes.between(before, after) } else { [] }
  if only_adds { require_only_adds(changed) }

  match view {
    :rows => reports.change_list(changed)
    :counts => reports.change_counts(before, after, changed)
    :unsent(last) => reports.wave_rows(after.rollout, changes.unsent(before, last, after))
    :unsent_ids(last, wave) => reports.id_lines(changes.unsent(before, last, after)[wave])
  }
}

fn require_only_adds(changed: [Change]) {
  first = changed.first_where(change => change.breaks_only_adds()) else return
  count = changed.count(change => change.breaks_only_adds())
  noun = if count == 1 { "device" } else { "devices" }
  id = values.quoted(first.id)
  fail Failure.not_only_adds(
    "this edit drops, displaces or stops excluding {count} {noun}, starting with {id}"
  )
}

// Returns the whole output, so that a command that fails prints none of it.
fn answer(command: Command) -> Text {
  match command {
    :check(file) => {
      rollout = load_rollout(file)
      "{file.text()}: no mistakes in {rollout.waves.size.with_noun("wave", "waves")}\n"
    }
    :run(rollout_file, inventory_file, options) => {
      rollout = load_rollout(rollout_file)
      name =
        options.wave else return reports.selection(rollout, load_devices(inventory_file, rollout))
      wave = find_wave(rollout, name)
      reports.wave_members(rollout, load_devices(inventory_file, rollout), wave)
    }
    :summary(rollout_file, inventory_file) => {
      rollout = load_rollout(rollout_file)
      reports.summary(rollout, load_devices(inventory_file, rollout))
    }
    :explain(rollout_file, inventory_file, id) => {
      rollout = load_rollout(rollout_file)
      devices = load_devices(inventory_file, rollout)
      device = devices.first_where(device => device.id == id)
        else fail Failure.cannot_run("there's no device with the id {values.quoted(id)}")
      explanations.explain(rollout, device)
    }
    :diff(old_file, new_file, inventory_file, options) =>
      diff(old_file, new_file, inventory_file, options)
  }
}

fn run(command: Command) {
  // Nothing is printed until the rollout file has been accepted, and the inventory if there's one.
  claim before io.with_stdout(_) {
    checker.compile returned _ and (command is :check(_) or inventory.read returned _)
  }

  // `diff` needs both of its sides to be accepted.
  claim before io.with_stdout(_) {
    if command is :diff(_, _, _, _) {
      checker.compile.calls.size == 2
        and inventory.read.calls.size == 2
        and not checker.compile failed _
        and not inventory.read failed _
    }
  }

  claim never uses Stdout except [io.with_stdout]

  output = answer(command)
  io.with_stdout(add => add(output)) catch e {
    fail Failure.output_lost("the output is incomplete: {e.text()}")
  }
}

fn read_command() -> Command {
  command = cli.read<Command>("rollout", reject_repeats: true)

  // `reject_repeats` only covers the options that take a value.
  var flags = Set<Text>()
  for word in Env.args() {
    if word == "--" { break }
    if not word.starts_with("--") { continue }
    if flags.has(word) {
      fail cli.invalid("rollout", "{system.unquoted_line(word)} was given twice")
    }

    flags.add(word)
  }

  command
}

fn main() -> u8 {
  // Apart from the help, all that's printed goes through `run`, and so is covered by its claims.
  claim never uses Stdout except [run, cli.read, cli.report]

  command = read_command() catch e { return cli.report(e) }
  run(command) catch failure {
    return match failure {
      :rejected(errors) => {
        io.print_error(errors)
        1
      }
      :cannot_run(message) => io.report(2, "rollout: {system.unquoted_line(message)}")
      :output_lost(message) => io.report(3, "rollout: {system.unquoted_line(message)}")
      :not_only_adds(message) => io.report(4, "rollout: {system.unquoted_line(message)}")
    }
  }

  0
}
