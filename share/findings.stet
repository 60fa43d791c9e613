// What a survey's readings show: the heights, the loops, and the readings that are to blame.
import ./loops { Loop }
import ./measures { Rate }
import ./network { Measurement }
import ./routes { Leg, Routes }

// All that the findings depend on. The known height and the allowed error are in millimeters.
pub data Sheet {
  marker_count: Size,
  known_marker: Size,
  known_height: Int,
  allowed_error: Int,
  rate: Rate? = none,
  readings: List<Measurement>,
}

pub table Standing | label: Str {
  suspect          | "Suspect"
  checked          | "Checked"
  unchecked        | "Unchecked"
  set_aside        | "Set aside"
}

// How many loops a reading is in.
pub data Tally { failed: Size = 0, passed: Size = 0 }

// How far a marker's height can be trusted, going by the worst reading that it rests on.
pub table Footing | label: Str {
  known           | "Known"
  checked         | "Checked"
  unchecked       | "Unchecked"
  doubtful        | "In doubt"
  no_height       | "Not connected"
}

// `heights` and `footings` have an item for each marker, and the last three one for each reading.
pub data Findings {
  heights: List<Int?>,
  footings: List<Footing>,
  loops: List<Loop>,
  is_connecting: List<Bool>,
  tallies: List<Tally>,
  standings: List<Standing>,
}

pub spec fn is_in(circuit: Loop, reading: Size) -> Bool {
  circuit.legs.any(leg => leg.reading == reading)
}

spec fn contradicts(circuit: Loop, route: [Leg]) -> Bool {
  not circuit.passes and route.any(leg => is_in(circuit, leg.reading))
}

// Whether `route` leads from the known marker to this one, along the earliest connecting readings
// and with no detour, which could bring in a reading that the height doesn't rest on.
spec fn Sheet.is_route_to(self, marker: Size, route: [Leg]) -> Bool {
  routes.leads(route, @known_marker, marker)
    and routes.is_direct(route, marker)
    and route.all(leg => {
      routes.follows(@readings, leg) and network.is_earliest(@readings, leg.reading)
    })
}

// Whether a height that's worked out along `route` deserves this footing. It goes by the loops
// themselves, since a reading that's wrong in both runs is in a passing loop, and so is no suspect.
spec fn suits(footing: Footing, route: [Leg], circuits: [Loop]) -> Bool {
  is_contradicted = circuits.any(it => contradicts(it, route))
  is_confirmed = route.all(leg => circuits.any(it => is_in(it, leg.reading) and it.passes))
  match footing {
    :known => route.is_empty()
    :doubtful => is_contradicted
    :unchecked => not is_contradicted and not is_confirmed
    :checked => not is_contradicted and is_confirmed and not route.is_empty()
    :no_height => false
  }
}

pub fn Sheet.findings(self) -> Findings {
  require @known_marker < @marker_count

  // The heights start from the known one, reach just the markers that are connected to it, and
  // agree with each of the earliest connecting readings.
  claim result.heights[@known_marker] == @known_height
  claim every marker in 0..@marker_count {
    (result.heights[marker] is not none)
      == network.are_connected(@readings, @readings.size, @known_marker, marker)
  }

  claim every i, reading in @readings {
    if network.is_earliest(@readings, i) and result.heights[reading.from] is some(start) {
      result.heights[reading.to] == start + reading.difference
    }
  }

  // Each further reading that's in use closes one loop, which comes back through the network.
  claim result.loops.map(it => it.closing) == range_list(0, @readings.size)
    .filter(i => not @readings[i].is_set_aside and not network.is_earliest(@readings, i))
  claim result.loops.all(it => loops.is_checked_loop(@readings, @allowed_error, @rate, it))
  claim every circuit in result.loops {
    every i in 1..circuit.legs.size { network.is_earliest(@readings, circuit.legs[i].reading) }
  }

  // The suspects are just the readings that are in a failed loop and in no passing one.
  claim every i in 0..@readings.size {
    (result.standings[i] is :suspect)
      == (result.loops.any(it => is_in(it, i) and not it.passes)
        and not result.loops.any(it => is_in(it, i) and it.passes))
  }

  // A reading is called checked just when it's in a passing loop, and set aside just when it is.
  claim every i, reading in @readings {
    (result.standings[i] is :checked) == result.loops.any(it => is_in(it, i) and it.passes)
      and (result.standings[i] is :set_aside) == reading.is_set_aside
  }

  // A reading is said to connect just when it's one of the earliest.
  claim every i in 0..@readings.size {
    result.is_connecting[i] == network.is_earliest(@readings, i)
  }

  // A height's footing goes by every reading on its route, and not just by the nearest.
  claim every marker in 0..@marker_count {
    if result.heights[marker] is none {
      result.footings[marker] is :no_height
    } else {
      any route: List<Leg> {
        @is_route_to(marker, route) and suits(result.footings[marker], route, result.loops)
      }
    }
  }

  built = network.build(@marker_count, @readings)
  circuits = loops.check_all(@readings, built, @allowed_error, @rate)
  tallies = count_loops(@readings.size, circuits)
  standings = List.filled_by(@readings.size, i => standing(@readings[i], tallies[i]))
  heights = built.heights(@known_marker, @known_height)
  ways = Routes(@readings, built)
  footings = List.filled_by(@marker_count, marker => {
    if heights[marker] is none { return :no_height }
    route = ways.between(@known_marker, marker)
    prove @is_route_to(marker, route)
    deserved = footing(route, tallies)
    prove suits(deserved, route, circuits)
    deserved
  })

  Findings {
    heights,
    footings,
    loops: circuits,
    is_connecting: built.is_connecting,
    tallies,
    standings,
  }
}

fn count_loops(reading_count: Size, circuits: [Loop]) -> List<Tally> {
  claim result.size == reading_count
  claim every i in 0..reading_count {
    (result[i].failed > 0) == circuits.any(it => is_in(it, i) and not it.passes)
      and (result[i].passed > 0) == circuits.any(it => is_in(it, i) and it.passes)
  }

  var tallies = List.filled(reading_count, Tally {})
  for circuit in circuits {
    for leg in circuit.legs {
      edit tally = tallies[leg.reading]
      if circuit.passes { tally.passed += 1 } else { tally.failed += 1 }
    }
  }

  tallies
}

fn standing(reading: Measurement, tally: Tally) -> Standing {
  if reading.is_set_aside { return :set_aside }
  if tally.passed > 0 { return :checked }
  if tally.failed > 0 { :suspect } else { :unchecked }
}

fn footing(route: [Leg], tallies: [Tally]) -> Footing {
  if route.is_empty() { return :known }
  if route.any(leg => tallies[leg.reading].failed > 0) { return :doubtful }
  if route.all(leg => tallies[leg.reading].passed > 0) { :checked } else { :unchecked }
}

// The legs that a marker's height is worked out along, or none if it has no height.
pub fn Sheet.route_to(self, marker: Size) -> List<Leg>? {
  built = network.build(@marker_count, @readings)
  _ = try built.rise(@known_marker, marker)
  Routes(@readings, built).between(@known_marker, marker)
}

pub fn Findings.failed_loops(self) -> List<Loop> {
  // These are what's drawn, so no failure is left out and no loop that closes is blamed.
  claim @loops.all(it => it.passes or result.has(it))
  claim result.all(it => @loops.has(it) and not it.passes)

  @loops.filter(it => not it.passes)
}

// The lowest-numbered loop that fails and has one of the route's readings in it.
pub fn Findings.first_failed_loop(self, route: [Leg]) -> Loop? {
  claim (result is none) == not @loops.any(it => contradicts(it, route))
  claim if result is some(circuit) {
    any i in 0..@loops.size {
      @loops[i] == circuit
        and contradicts(circuit, route)
        and not @loops[..i].any(it => contradicts(it, route))
    }
  }

  on_route = Set.of(route.map(leg => leg.reading))
  @loops.first_where(it => not it.passes and it.legs.any(leg => on_route.has(leg.reading)))
}

// Those that the most failed loops share come first.
pub fn Findings.suspects(self) -> List<Size> {
  // This is the list that crews measure again, so it has each suspect and nothing else.
  claim every i, its_standing in @standings { its_standing is not :suspect or result.has(i) }
  claim result.all(i => @standings.get(i) == :suspect)

  List
    .filled_by(@standings.size, i => Size(i))
    .filter(i => @standings[i] is :suspect)
    .sorted_by(i => -Int(@tallies[i].failed))
}

// Whether a suspect is in more than one failed loop, which makes it the likelier culprit.
pub fn Findings.is_shared_suspect(self, reading: Size) -> Bool {
  @standings[reading] is :suspect and @tallies[reading].failed > 1
}
