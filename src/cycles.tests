test combined_ms {
  [60_000]                    => 60_000
  [120_000, 180_000]          => 72_000
  [120_000, 120_000, 180_000] => 45_000
  [100, 100, 100]             => 33
  [200, 200, 200]             => 67
  [60_001, 60_001]            => 30_001
  [1, 1, 1]                   => 1
}

// The largest bank, exactly halfway between two milliseconds and a hair below that.
expect combined_ms(List.filled(16, 86_399_992)) == 5_400_000
expect combined_ms(List<Size>.filled(14, 86_399_992) + [86_399_991, 86_399_993]) == 5_399_999

type CycleMs = Int where 16 <= it <= 86_400_000

test "a combined cycle is within half a millisecond of what the rates add up to" (
  cycles: [CycleMs; 16],
  left_out: u8,
) {
  members = cycles[left_out % 16..].map(cycle => Size(cycle))
  var rate = 0.0
  for cycle in members { rate += 1.0 / F64(cycle) }
  expect (F64(combined_ms(members)) - 1.0 / rate).abs() <= 0.500_001
}
