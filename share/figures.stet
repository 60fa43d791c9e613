// How numbers are written, on every screen.

// A difference always has its sign, and a true minus is as wide as a plus.
pub fn signed(millimeters: Int) -> Text {
  sign = if millimeters > 0 { "+" } else if millimeters < 0 { "−" } else { "" }
  "{sign}{millimeters.abs().with_commas()}"
}

pub fn meters(millimeters: Int) -> Text {
  (sign, size) = (if millimeters < 0 { "−" } else { "" }, millimeters.abs())
  "{sign}{(size / 1000).with_commas()}.{(size % 1000).zero_pad(3)}"
}

expect [signed(1234), signed(-7), signed(0)] == ["+1,234", "−7", "0"]
expect [meters(10_412_050), meters(-5), meters(0)] == ["10,412.050", "−0.005", "0.000"]
