import ./model/plans

fn everyone(shares: [Percent], release: Str = "fw-2.4.0") -> Rollout {
  waves = shares.map(share => Wave { name: "", condition: :constant(true), share })
  Rollout { release, attributes: [], definitions: [], exclusions: [], waves }
}

fn fleet(size: Size) -> List<Device> {
  List.filled_by(size, number => Device { id: "dev-{number}", readings: [] })
}

// These were worked out with sha256sum.
test "buckets never change" {
  expect bucket("fw-2.4.0", "dev-001") == 12.44
  expect bucket("fw-2.4.0", "dev-002") == 64.12
  expect bucket("fw-2.4.0", "é") == 86.70
  expect bucket("FW 2.4", "3F2504E0-4F89-11D3-9A0C-0305E82C3301") == 35.76
}

test "a bucket follows README.md's formula, for any names" (release: Text, id: Text) {
  expect bucket(release, id) == Hundredths.units(plans.bucket(release, id))
}

// The proofs about raising a percentage start from the number that was read.
test "every percentage is read exactly" {
  for n in 0..=10_000 {
    written = "{n / 100}.{(n % 100).zero_pad(2)}"
    expect parse_percent(written) == Hundredths.units(n)
    expect parse_percent(written.trim_suffix("0").trim_suffix(".0")) == Hundredths.units(n)
  }
}

test "a share reaches the buckets below it" {
  device = Device { id: "dev-001", readings: [] }
  expect everyone([12.44]).wave_for(device) is none
  expect everyone([12.45]).wave_for(device) == 0
}

test "shares include the earlier waves, and are close to what they say" {
  sizes = everyone([0, 5, 25, 25, 100]).select(fleet(10_000)).map(ids => ids.size)
  expect sizes[0] == 0 and sizes[3] == 0 and sizes.sum() == 10_000
  expect 430 <= sizes[1] <= 570 and 1880 <= sizes[2] <= 2120  // Three standard deviations.
}

test "another release starts with other devices" {
  first = Set.of(everyone([10], "one").select(fleet(10_000))[0])
  second = everyone([10], "two").select(fleet(10_000))[0]
  expect 70 <= second.count(id => first.has(id)) <= 130
}

test "the inventory's order doesn't show in the selection" {
  rollout = everyone([30, 60])
  expect rollout.select(fleet(100).reversed()) == rollout.select(fleet(100))
}

test "a definition can build on an earlier one" {
  definitions = [
    Definition { name: "silent", condition: :test(:is_missing(0), "") },
    Definition { name: "heard", condition: :negation(:named(0)) },
  ]

  expect evaluate_definitions(definitions, [none]) == [:yes, :no]
}
