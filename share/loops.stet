// Checks each reading that isn't part of the network as a loop.
import ./allowance
import ./measures { Rate }
import ./network { Measurement, Network }
import ./routes { Leg, Routes, follows, leads }

// It goes forward along the `closing` reading, and comes back through the network. `misclosure` is
// what its rises and falls add up to, and `allowance` is how far that may be from zero, both in
// millimeters. `length` is in meters, and is short by any distances that are missing.
pub data Loop {
  key closing: Size,
  legs: List<Leg>,
  length: Int,
  missing_distances: Int,
  misclosure: Int,
  allowance: Int,
  passes: Bool,
}

pub spec fn is_checked_loop(
  readings: [Measurement],
  allowed_error: Int,
  rate: Rate?,
  found: Loop,
) -> Bool {
  first = found.legs.first() else return false
  first.reading == found.closing
    and first.from == readings.get(found.closing)?.from
    and leads(found.legs, first.from, first.from)
    and found.legs.all(leg => follows(readings, leg))
    and found.misclosure == found.legs.sum(leg => leg.rise)
    and found.length == found.legs.sum(leg => Int(readings[leg.reading].distance else 0))
    and found.missing_distances == found.legs.count(leg => readings[leg.reading].distance is none)
    and found.allowance == allowance.for_length(allowed_error, rate, found.length)
    and found.passes == (-found.allowance <= found.misclosure <= found.allowance)
    and found.passes == allowance.tolerates(allowed_error, rate, found.length, found.misclosure)
}

pub fn check_all(
  readings: [Measurement],
  network: Network,
  allowed_error: Int,
  rate: Rate?,
) -> List<Loop> {
  claim result.all(found => is_checked_loop(readings, allowed_error, rate, found))
  claim every one in result {
    every i in 1..one.legs.size { routes.is_in_network(readings, network, one.legs[i]) }
  }

  claim result.map(found => found.closing) == range_list(0, readings.size)
    .filter(i => not readings[i].is_set_aside and not network.is_connecting[i])

  ways = Routes(readings, network)
  var found = List<Loop>()
  for closing, reading in readings {
    if reading.is_set_aside or network.is_connecting[closing] { continue }
    legs = [Leg.forward(readings, closing)] + ways.between(reading.to, reading.from)
    misclosure = legs.sum(leg => leg.rise)
    (length, missing_distances) = measure(readings, legs)
    allowed = allowance.for_length(allowed_error, rate, length)
    found.push(Loop {
      closing,
      legs,
      length,
      missing_distances,
      misclosure,
      allowance: allowed,
      passes: misclosure.abs() <= allowed,
    })
  }

  found
}

// The sum of the legs' distances, and how many have none. One pass does both, since the largest
// survey's loops have most of a million legs.
fn measure(readings: [Measurement], legs: [Leg]) -> (Int, Int) {
  claim result.0 == legs.sum(leg => Int(readings[leg.reading].distance else 0))
  claim result.1 == legs.count(leg => readings[leg.reading].distance is none)

  var length = 0, missing = 0
  for leg in legs {
    if readings[leg.reading].distance is some(meters) { length += meters } else { missing += 1 }
  }

  (length, missing)
}

pub fn Loop.has(self, reading: Size) -> Bool { @legs.any(leg => leg.reading == reading) }

// Its length in meters, as every screen gives it.
pub fn Loop.length_text(self) -> Text {
  "{if @missing_distances > 0 { "at least " } else { "" }}{@length.with_commas()}"
}

// A loop goes by the number of the reading that closes it, so it keeps that as others come and go.
pub fn Loop.number(self) -> Int { network.reading_number(@closing) }
