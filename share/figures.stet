// How numbers are written, on every screen.

// A difference always has its sign, and a true minus is as wide as a plus.
pub fn signed(millimeters: Int) -> Text {
  sign = if millimeters > 0 { "+" } else if millimeters < 0 { "−" } else { "" }
  "{sign}{millimeters.abs().with_commas()}"
}

// Reads a difference as `signed` writes it, or with a hyphen or no commas.
pub fn read_signed(typed: Str) -> Int? {
  plain = typed.trim().replace("−", "-")
  number = try plain.replace(",", "").to_int()
  is_grouped_well = not plain.has(',') or plain.replace("+", "") == number.with_commas()
  if is_grouped_well { number } else { none }
}

pub fn meters(millimeters: Int) -> Text {
  (sign, size) = (if millimeters < 0 { "−" } else { "" }, millimeters.abs())
  "{sign}{(size / 1000).with_commas()}.{(size % 1000).zero_pad(3)}"
}

pub fn distance(whole_meters: Int?) -> Text {
  whole_meters.map(it => "{it.with_commas()} m") else "no distance"
}

// How far a loop may be out.
pub fn rule(allowed_error: Int, rate: Int?) -> Text {
  least = "{allowed_error.with_commas()} mm"
  per_root_km = rate else return least
  "{per_root_km.with_commas()} mm × √(length in km), or {least} if that's more"
}

expect [distance(1000), distance(none)] == ["1,000 m", "no distance"]
expect [signed(1234), signed(-7), signed(0)] == ["+1,234", "−7", "0"]
expect [meters(10_412_050), meters(-5), meters(0)] == ["10,412.050", "−0.005", "0.000"]

expect ["+1,234", "−1,234", " -7 ", "1,23", "1.234", ""].map(read_signed)
  == [some(1234), some(-1234), some(-7), none, none, none]
