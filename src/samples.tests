// The files in examples/, for any test that needs a real sample.

pub const example_rollout: [u8] = embed "../examples/thermostat.rollout"
pub const example_edit: [u8] = embed "../examples/edited.rollout"
pub const example_fleet: [u8] = embed "../examples/fleet.csv"

// Changes one byte, or cuts the text there.
pub fn damage(original: [u8], position: u16, new_byte: u8?) -> Text {
  var bytes = copy original
  index = Int(position) % bytes.size
  if new_byte is some(byte) { bytes[index] = byte } else { bytes.truncate(index) }
  bytes.utf8_lossy()
}
