// Reports on a whole inventory.
import csv
import unicode
import ./changes { Change, Reason, Side }
import ./rollouts { Device, Rollout }

// Lists each selected device beside its wave, as CSV.
pub fn selection(rollout: Rollout, devices: [Device]) -> Text {
  proved require rollouts.applies_to_all(rollout, devices)

  wave_rows(rollout, rollout.select(devices))
}

// `lists` has the ids for each of the rollout's waves.
pub fn wave_rows(rollout: Rollout, lists: [List<Text>]) -> Text {
  var out = csv.Writer.for_programs(',', line_ending: :lf)
  out.write_row(["wave", "id"])
  for at, ids in lists {
    for id in ids { out.write_row([rollout.waves[at].name, id]) }
  }

  out.take_text()
}

// Lists one wave's ids, a line for each, for piping to whatever sends the update.
pub fn wave_members(rollout: Rollout, devices: [Device], wave: Size) -> Text {
  proved require rollouts.applies_to_all(rollout, devices)

  id_lines(rollout.select(devices)[wave])
}

pub fn id_lines(ids: [Text]) -> Text {
  var out = ""
  for id in ids { out.add("{id}\n") }
  out
}

// Each device is counted in just one of these for each wave.
type Tally {
  taken: Int = 0,
  taken_earlier: Int = 0,
  beyond_share: Int = 0,
  unknown: Int = 0,
  unmatched: Int = 0,
  excluded: Int = 0,
}

spec fn Tally.total(self) -> Int {
  @taken + @taken_earlier + @beyond_share + @unknown + @unmatched + @excluded
}

// The unmatched devices are whatever is left of the total.
spec fn Tally.has_reasons(self, rollout: Rollout, devices: [Device], wave: Size) -> Bool {
  @taken_earlier
      == devices.count(device => rollout.outcomes(device).get(wave) is some(:taken_earlier))
    and @beyond_share
      == devices.count(device => rollout.outcomes(device).get(wave) is some(:beyond_share))
    and @unknown == devices.count(device => rollout.outcomes(device).get(wave) is some(:unknown(_)))
    and @excluded == devices.count(device => rollout.outcomes(device).get(wave) is some(:excluded))
}

fn tally(rollout: Rollout, devices: [Device]) -> List<Tally> {
  proved require rollouts.applies_to_all(rollout, devices)
  claim result.size == rollout.waves.size

  // A wave's count is the length of its list.
  claim every at, counts in result { counts.taken == rollout.select(devices)[at].size }

  // Each wave accounts for every device.
  claim every counts in result { counts.total() == devices.size }

  // A device that's left out is counted under the reason that its explanation gives.
  claim every at, counts in result { counts.has_reasons(rollout, devices, at) }

  var tallies = List.filled(rollout.waves.size, Tally {})
  for done, device in devices {
    invariant every at, counts in tallies {
      counts.total() == done
        and counts.taken == devices[..done].count(seen => rollout.wave_for(seen) == at)
    }

    // Each device so far has been counted under the reason that its outcome gives.
    invariant every at, counts in tallies { counts.has_reasons(rollout, devices[..done], at) }

    spec before = tallies
    outcomes = rollout.outcomes(device)
    for at, outcome in outcomes {
      invariant every wave, counts in tallies {
        counts.total() == before[wave].total() + Int(wave < at)
          and counts.taken == before[wave].taken + Int(wave < at and outcomes[wave] is :taken)
          and counts.taken_earlier
            == before[wave].taken_earlier + Int(wave < at and outcomes[wave] is :taken_earlier)
          and counts.beyond_share
            == before[wave].beyond_share + Int(wave < at and outcomes[wave] is :beyond_share)
          and counts.unknown
            == before[wave].unknown + Int(wave < at and outcomes[wave] is :unknown(_))
          and counts.excluded
            == before[wave].excluded + Int(wave < at and outcomes[wave] is :excluded)
      }

      edit counts = tallies[at]
      match outcome {
        :taken => counts.taken += 1
        :taken_earlier => counts.taken_earlier += 1
        :beyond_share => counts.beyond_share += 1
        :unknown(_) => counts.unknown += 1
        :unmatched => counts.unmatched += 1
        :excluded => counts.excluded += 1
      }
    }
  }

  tallies
}

// Shows how many devices each wave takes, and why it leaves the others.
pub fn summary(rollout: Rollout, devices: [Device]) -> Text {
  proved require rollouts.applies_to_all(rollout, devices)

  tallies = tally(rollout, devices)
  has_exclusions = not rollout.exclusions.is_empty()

  var rows: List<List<Text>> = [
    ["wave", "share", "taken", "taken earlier", "beyond share", "unknown", "unmatched"],
  ]
  if has_exclusions { rows[0].push("excluded") }
  for at, Tally { taken, taken_earlier, beyond_share, unknown, unmatched, excluded } in tallies {
    wave = rollout.waves[at]
    var row: List<Text> = [wave.name, "{wave.share.text().without_trailing_zeros()}%"]
    for count in [taken, taken_earlier, beyond_share, unknown, unmatched] { row.push("{count}") }
    if has_exclusions { row.push("{excluded}") }
    rows.push(row)
  }

  grid = unicode.format_table(rows, [:left, :right, :right, :right, :right, :right, :right, :right])
  "{grid}\nSelected {tallies.sum(counts => counts.taken)} of {devices.size}.\n"
}

// An outcome is called what its column is in the summary.
table wording(why: Reason) -> Str {
  :no_such_device          => "no such device"
  :no_such_wave            => "no such wave"
  :outcome(:taken)         => "taken"
  :outcome(:taken_earlier) => "taken earlier"
  :outcome(:beyond_share)  => "beyond share"
  :outcome(:unknown(_))    => "unknown"
  :outcome(:unmatched)     => "unmatched"
  :outcome(:excluded)      => "excluded"
}

// Lists each device whose wave differs, as CSV.
pub fn change_list(changed: [Change]) -> Text {
  var out = csv.Writer.for_programs(',', line_ending: :lf)
  out.write_row(["id", "change", "from", "to", "why"])
  for change in changed {
    out.write_row([
      change.id,
      change.kind().name,
      change.from else "",
      change.to else "",
      wording(change.why),
    ])
  }

  out.take_text()
}

// Shows each wave's size before and after an edit, and how many devices joined it and left it.
pub fn change_counts(before: Side, after: Side, changed: [Change]) -> Text {
  var joined = Map<Text, Int>(), left = Map<Text, Int>()
  for change in changed {
    if change.to is some(wave) { joined.increment(wave) }
    if change.from is some(wave) { left.increment(wave) }
  }

  (old_sizes, new_sizes) = (before.wave_sizes(), after.wave_sizes())
  var rows: List<List<Text>> = [["wave", "old", "new", "joined", "left"]]
  for wave in new_sizes.keys() + old_sizes.keys().filter(wave => not new_sizes.has(wave)) {
    rows.push([
      wave,
      "{old_sizes.get(wave) else 0}",
      "{new_sizes.get(wave) else 0}",
      "{joined.get(wave) else 0}",
      "{left.get(wave) else 0}",
    ])
  }

  grid = unicode.format_table(rows, [:left, :right, :right, :right, :right])
  added = changed.count(change => change.kind() == :added)
  moved = changed.count(change => change.kind() == :moved)
  dropped = changed.count(change => change.kind() == :dropped)
  "{grid}\nAdded {added}, moved {moved}, dropped {dropped}.\n"
}
