// Checks each reading that isn't part of the network as a loop.
import ./allowance
import ./measures { Rate }
import ./network { Measurement, Network }
import ./routes { Leg, Routes, follows, leads }

// It goes forward along the `closing` reading, and comes back through the network. `misclosure` is
// what its rises and falls add up to, and `allowance` is how far that may be from zero, both in
// millimeters. `length` is in meters, and is short by any distances that are missing.
//
// `loop` is a reserved word, so a variable that holds one is called `circuit`.
pub data Loop {
  key closing: Size,
  legs: List<Leg>,
  length: Int,
  missing_distances: Int,
  misclosure: Int,
  allowance: Int,
  passes: Bool,
}

pub spec fn is_checked_loop(
  readings: [Measurement],
  allowed_error: Int,
  rate: Rate?,
  circuit: Loop,
) -> Bool {
  first = circuit.legs.first() else return false
  first.reading == circuit.closing
    and first.from == readings.get(circuit.closing)?.from
    and leads(circuit.legs, first.from, first.from)
    and circuit.legs.all(leg => follows(readings, leg))
    and circuit.misclosure == circuit.legs.sum(leg => leg.rise)
    and circuit.length == circuit.legs.sum(leg => Int(readings[leg.reading].distance else 0))
    and circuit.missing_distances
      == circuit.legs.count(leg => readings[leg.reading].distance is none)
    and circuit.allowance == allowance.for_length(allowed_error, rate, circuit.length)
    and circuit.passes == (-circuit.allowance <= circuit.misclosure <= circuit.allowance)
    and circuit.passes
      == allowance.tolerates(allowed_error, rate, circuit.length, circuit.misclosure)
}

pub fn check_all(
  readings: [Measurement],
  network: Network,
  allowed_error: Int,
  rate: Rate?,
) -> List<Loop> {
  claim result.all(circuit => is_checked_loop(readings, allowed_error, rate, circuit))
  claim every circuit in result {
    every i in 1..circuit.legs.size { routes.is_in_network(readings, network, circuit.legs[i]) }
  }

  claim result.map(circuit => circuit.closing) == range_list(0, readings.size)
    .filter(i => not readings[i].is_set_aside and not network.is_connecting[i])

  ways = Routes(readings, network)
  var circuits = List<Loop>()
  for closing, reading in readings {
    if reading.is_set_aside or network.is_connecting[closing] { continue }
    legs = [Leg.forward(readings, closing)] + ways.between(reading.to, reading.from)
    misclosure = legs.sum(leg => leg.rise)
    (length, missing_distances) = measure(readings, legs)
    allowed = allowance.for_length(allowed_error, rate, length)
    circuits.push(Loop {
      closing,
      legs,
      length,
      missing_distances,
      misclosure,
      allowance: allowed,
      passes: misclosure.abs() <= allowed,
    })
  }

  circuits
}

// The sum of the legs' distances, and how many have none. One pass does both, since the largest
// survey's loops have most of a million legs.
fn measure(readings: [Measurement], legs: [Leg]) -> (Int, Int) {
  claim result.0 == legs.sum(leg => Int(readings[leg.reading].distance else 0))
  claim result.1 == legs.count(leg => readings[leg.reading].distance is none)

  var length = 0, missing = 0
  for leg in legs {
    if readings[leg.reading].distance is some(meters) { length += meters } else { missing += 1 }
  }

  (length, missing)
}

pub fn Loop.has(self, reading: Size) -> Bool { @legs.any(leg => leg.reading == reading) }

// Its length in meters, as every screen gives it.
pub fn Loop.length_text(self) -> Text {
  "{if @missing_distances > 0 { "at least " } else { "" }}{@length.with_commas()}"
}

// A loop goes by the number of the reading that closes it, so it keeps that as others come and go.
pub fn Loop.number(self) -> Int { network.reading_number(@closing) }
