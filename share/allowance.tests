test for_length {
  3, some(12), 200         => 5
  3, some(12), 20          => 3
  3, some(12), 0           => 3
  3, none, 5_000           => 3
  3, some(45), 1_960       => 63  // exactly, though floats make it 62.99…
  3, some(45), 1_959       => 62
  3, some(1000), 5_000_000 => 70_710
}

// A loop has up to 500 readings, of up to 10 km each.
type Length = Int where 0 <= it <= 5_000_000

// Counts up to the allowance, and takes no square root.
pub fn plain_allowance(allowed_error: Int, rate: Rate?, length: Int) -> Int {
  per_root_km: Int = rate else 0
  var most = allowed_error
  while 1000 * (most + 1) * (most + 1) <= per_root_km * per_root_km * length { most += 1 }
  most
}

test "an allowance is rounded down exactly" (allowed_error: u8, rate: Rate?, length: Length) {
  expect for_length(allowed_error, rate, length) == plain_allowance(allowed_error, rate, length)
}
