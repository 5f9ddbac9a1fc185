// Compares what two rollouts select, to show what an edit does. Devices are matched by id, and
// waves by name.
import ./rollouts { Device, Rollout }

// A rollout with the inventory that it's run on, from before an edit or after it.
pub type Side {
  pub readonly rollout: Rollout,
  pub readonly devices: List<Device>,
  device_by_id: Map<Text, Size>,
  wave_by_name: Map<Text, Size>,
}
  claim rollouts.applies_to_all(@rollout, @devices)

pub fn Side.new(take rollout: Rollout, take devices: List<Device>) -> Side {
  proved require rollouts.applies_to_all(rollout, devices)

  var device_by_id = Map<Text, Size>(), wave_by_name = Map<Text, Size>()
  for at, device in devices { device_by_id[device.id] = at }
  for at, wave in rollout.waves { wave_by_name[wave.name] = at }
  Side { rollout, devices, device_by_id, wave_by_name }
}

fn Side.device(self, id: Str) -> read Device? { @devices[try @device_by_id.get(id)] }

// Returns the name of the wave that takes the device.
fn Side.wave_of(self, id: Str) -> Str? {
  @rollout.waves[try @rollout.wave_for(try @device(id))].name
}

// Why a side doesn't put a device in a wave. The last four are columns of the summary.
pub table Reason | text: Str {
  no_such_device | "no such device"
  no_such_wave   | "no such wave"
  taken_earlier  | "taken earlier"
  beyond_share   | "beyond share"
  unknown        | "unknown"
  unmatched      | "unmatched"
}

fn Side.why_not(self, id: Str, wave_name: Str) -> Reason {
  device = @device(id) else return :no_such_device
  wave = @wave_by_name.get(wave_name) else return :no_such_wave
  match @rollout.standing(device, wave) {
    :within_share => :taken_earlier
    :beyond_share => :beyond_share
    :unknown => :unknown
    :unmatched => :unmatched
  }
}

// A device whose wave differs. `why` is about its `from` wave, or its `to` wave if it was added.
pub data Change { id: Str, from: Str?, to: Str?, why: Reason }

pub type Kind = added | moved | dropped

pub fn Change.kind(self) -> Kind {
  if @from is none { :added } else if @to is none { :dropped } else { :moved }
}

fn change_of(id: Str, before: Side, after: Side) -> Change? {
  (from, to) = (before.wave_of(id), after.wave_of(id))
  if from == to { return none }
  why = if from is some(wave) { after.why_not(id, wave) } else { before.why_not(id, try to) }
  Change { id, from, to, why }
}

// Returns a change for each device whose wave differs, in the order of their ids.
pub fn between(before: Side, after: Side) -> List<Change> {
  var changes = List<Change>()
  for device in before.devices {
    if change_of(device.id, before, after) is some(change) { changes.push(change) }
  }

  for device in after.devices {
    if before.device_by_id.has(device.id) { continue }
    if change_of(device.id, before, after) is some(change) { changes.push(change) }
  }

  changes.sort_by(change => change.id)
  changes
}
