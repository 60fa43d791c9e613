fn headline_for(loops: Int, failed_loops: Int) -> Text {
  headline(Totals {
    markers: 9,
    heights: 9,
    readings: 20,
    checked: 0,
    unchecked: 20,
    set_aside: 0,
    loops,
    failed_loops,
    suspects: 0,
  })
}

test headline_for {
  0, 0    => "No loops to check yet"
  1, 0    => "The only loop closes"
  2, 0    => "Both loops close"
  3, 0    => "All 3 loops close"
  1, 1    => "The only loop fails"
  4501, 1 => "1 of 4,501 loops fails"
  3, 2    => "2 of 3 loops fail"
}
