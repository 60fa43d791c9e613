// How far a loop may be out, going by its length. Errors are in millimeters, and lengths in meters.
import ./measures { Rate }

// Whether an error is no more than the allowed error, or than the rate × √(the length in km). Both
// sides of that are squared here, so nothing is rounded.
pub spec fn tolerates(allowed_error: Int, rate: Rate?, length: Int, error: Int) -> Bool {
  -allowed_error <= error <= allowed_error
    or (rate is some(per_root_km) and 1000 * error * error <= per_root_km * per_root_km * length)
}

pub fn for_length(allowed_error: Int, rate: Rate?, length: Int) -> Int {
  require length >= 0

  // It's the largest whole error that's tolerated.
  claim every error: Int {
    (-result <= error <= result) == tolerates(allowed_error, rate, length, error)
  }

  // A rate never fails a loop that the allowed error lets by, and earns nothing with no distances.
  claim result >= allowed_error
  claim if allowed_error >= 0 and (rate is none or length == 0) { result == allowed_error }

  per_root_km: Int = rate else return allowed_error
  max(allowed_error, (per_root_km * per_root_km * length / 1000).isqrt())
}
