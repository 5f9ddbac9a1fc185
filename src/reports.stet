// Reports on a whole inventory.
import csv
import ./rollouts { Device, Rollout }

// Lists each selected device beside its wave, as CSV.
pub fn selection(rollout: Rollout, devices: [Device]) -> Text {
  var out = csv.Writer.for_programs(',', line_ending: :lf)
  out.write_row(["wave", "id"])
  for at, ids in rollout.select(devices) {
    for id in ids { out.write_row([rollout.waves[at].name, id]) }
  }

  out.take_text()
}

// Lists one wave's ids, a line for each, for piping to whatever sends the update.
pub fn wave_members(rollout: Rollout, devices: [Device], wave: Size) -> Text {
  var out = ""
  for id in rollout.select(devices)[wave] { out.add("{id}\n") }
  out
}
