test "a track ends where it began, and each leg has as much room as on a circle of ten" {
  leg_count = each(2..=20)
  ring = Track.with_room_for(leg_count)
  places = List.filled_by(leg_count + 1, i => ring.place(ring.length() * F64(i) / F64(leg_count)))
  expect places[0].point.minus(places[leg_count].point).length() < 0.01
  for i in 0..leg_count {
    expect places[i].point.x.abs() < radius + 0.01
    for j in 0..i {
      expect places[i].point.minus(places[j].point).length() > 75.0

      // Two names on one side are at least a line apart, however long they are.
      (one, other) = (places[i].outward(18.0), places[j].outward(18.0))
      is_opposite = min(one.x, other.x) < -20.0 and max(one.x, other.x) > 20.0
      expect is_opposite or (one.y - other.y).abs() > 20.0
    }
  }
}
