// The part of the network that a panel is about, which the drawing picks out.
import ../../share/findings { Findings }
import ../../share/loops { Loop }
import ../../share/survey { Survey }

// Readings and markers are known by their positions. `chosen` is the reading whose panel is open.
pub data Focus { loops: List<Loop>, readings: Set<Size>, markers: Set<Size>, chosen: Size? = none }

// `segments` are those of the address. There's no focus on the overview, or on what doesn't exist.
pub fn at_address(survey: Survey, found: Findings, segments: [Text]) -> Focus? {
  match segments {
    [_, _, "loops", number] => {
      circuit = try found.loops.first_where(it => it.number() == number.to_int())
      on(survey, [circuit], circuit.legs.map(leg => leg.reading))
    }
    [_, _, "readings", number] => {
      position = try survey.position_of_reading(try number.to_int())
      its_loops = found.loops.filter(it => it.has(position))
      companions = its_loops.flat_map(it => it.legs.map(leg => leg.reading))
      Focus { ..on(survey, its_loops, [position] + companions), chosen: position }
    }
    [_, _, "markers", marker_id] => {
      position = try survey.position_of_marker(marker_id)
      route = survey.sheet().route_to(position) else []
      var focus = on(survey, [], route.map(leg => leg.reading))
      _ = focus.markers.add(position)
      focus
    }
    else => none
  }
}

fn on(survey: Survey, circuits: [Loop], readings: [Size]) -> Focus {
  ends =
    readings.flat_map(position => [survey.readings[position].from, survey.readings[position].to])
  Focus { loops: circuits, readings: Set.of(readings), markers: Set.of(ends) }
}
