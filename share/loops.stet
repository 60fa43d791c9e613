// Checks each reading that isn't part of the network as a loop.
import ./network { Measurement, Network }
import ./routes { Leg, Routes, follows, leads }

// It goes forward along the `closing` reading, and comes back through the network. `misclosure` is
// what its rises and falls add up to, in millimeters.
pub data Loop { key closing: Size, legs: List<Leg>, misclosure: Int, passes: Bool }

pub spec fn is_checked_loop(readings: [Measurement], allowed_error: Int, found: Loop) -> Bool {
  first = found.legs.first() else return false
  first.reading == found.closing
    and first.from == readings.get(found.closing)?.from
    and leads(found.legs, first.from, first.from)
    and found.legs.all(leg => follows(readings, leg))
    and found.misclosure == found.legs.sum(leg => leg.rise)
    and found.passes == (-allowed_error <= found.misclosure <= allowed_error)
}

pub fn check_all(readings: [Measurement], network: Network, allowed_error: Int) -> List<Loop> {
  claim result.all(found => is_checked_loop(readings, allowed_error, found))
  claim every one in result {
    every i in 1..one.legs.size { routes.is_in_network(readings, network, one.legs[i]) }
  }

  claim result.map(found => found.closing) == range_list(0, readings.size)
    .filter(i => not readings[i].is_set_aside and not network.is_connecting[i])

  ways = Routes(readings, network)
  var found = List<Loop>()
  for closing, reading in readings {
    if reading.is_set_aside or network.is_connecting[closing] { continue }
    legs = [Leg.forward(readings, closing)] + ways.between(reading.to, reading.from)
    misclosure = legs.sum(leg => leg.rise)
    found.push(Loop { closing, legs, misclosure, passes: misclosure.abs() <= allowed_error })
  }

  found
}

pub fn Loop.has(self, reading: Size) -> Bool { @legs.any(leg => leg.reading == reading) }

// A loop goes by the number of the reading that closes it, so it keeps that as others come and go.
pub fn Loop.number(self) -> Int { @closing + 1 }
