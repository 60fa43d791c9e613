// The quantities of a survey, and their limits. A form shows the message that follows each `where`.

// Three places make a whole number of millimeters.
pub type Meters = Decimal(3)

// Mines often add 10,000 m to their heights, so that none is negative.
pub type Height = Meters where -100_000 <= it <= 100_000, "Enter a height within 100,000 m of zero."

// How many millimeters higher one marker is than another. No shaft is 10 km deep.
pub type Difference = Int
  where -10_000_000 <= it <= 10_000_000, "That's over 10 km. Enter the difference in millimeters."

// In millimeters.
pub type AllowedError = Int where 0 <= it <= 10_000, "Enter whole millimeters, from 0 to 10,000."

// How far a reading was run, in meters.
pub type Distance = Int where 1 <= it <= 10_000, "Enter whole meters, from 1 to 10,000."

// How many millimeters a loop may be out by, for each √km of its length.
pub type Rate = Int where 1 <= it <= 1_000, "Enter whole millimeters, from 1 to 1,000."

// The page works out and draws a whole survey at once, and these keep that quick.
pub const max_markers = 500
pub const max_readings = 5_000
