# Notes

## Open questions
- **Is a wave's percentage on top of the earlier waves, or does it include them?** SPEC.md leaves
  overlap to the builder. Here it includes them, so 5%, 25% and 100% is a staged rollout, and a
  second 10% wave with the same condition takes nobody.
- **Raising an early wave moves devices out of later ones.** A device is updated once, by the first
  wave that takes it. We read "only ever adds devices to it" as being about the raised wave and the
  rollout as a whole.
- **Should one bad inventory row stop the run?** Here it does, and nothing is selected. Skipping the
  row, or treating its value as missing, would hide a broken export. So "enlarging the inventory
  never changes who is picked" is about inventories that are accepted.

## Rules that must always hold
1. Raising a wave's percentage only ever adds devices to it, and drops nobody from the rollout.
2. Reordering or enlarging the inventory never changes whether a device is picked, or by which wave.
3. A comparison on a missing attribute is unknown, and stays unknown when it's negated. No device is
   picked on an unknown condition.
4. A type mistake is rejected, with its location, before anything is selected.
5. No device is in two waves, or in a wave whose condition it doesn't meet.
6. The explanation of a device agrees with the list.
