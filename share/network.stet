// Builds the network of a survey from its earliest connecting readings. A marker is known here by
// its position in the survey's list, and a reading by its position in the order of reporting.
import ./measures { Difference, Distance }

// The number that people know a reading by. A survey's count from 1 and have no gaps, which is one
// of the store's rules.
pub fn reading_number(position: Size) -> Int { position + 1 }

// `difference` is how much higher `to` is than `from`.
pub data Measurement {
  from: Size,
  to: Size,
  difference: Difference,
  distance: Distance? = none,
  is_set_aside: Bool = false,
}

// Markers that are connected have the same group. A level only means something beside another of
// its group. `is_connecting` says which readings the network is made of.
pub type Network {
  pub readonly groups: List<Size>,
  pub readonly levels: List<Int>,
  pub readonly is_connecting: List<Bool>,
}

// Whether two markers are connected by the first `count` readings, leaving out any set aside.
pub spec fn are_connected(readings: [Measurement], count: Size, a: Size, b: Size) -> Bool {
  if count == 0 or count > readings.size { return a == b }
  (earlier, last) = (count - 1, readings[count - 1])
  are_connected(readings, earlier, a, b)
    or (not last.is_set_aside
      and ((are_connected(readings, earlier, a, last.from)
          and are_connected(readings, earlier, last.to, b))
        or (are_connected(readings, earlier, a, last.to)
          and are_connected(readings, earlier, last.from, b))))
}

// Whether a reading is the first to connect its two markers.
pub spec fn is_earliest(readings: [Measurement], i: Size) -> Bool {
  i < readings.size
    and not readings[i].is_set_aside
    and not are_connected(readings, i, readings[i].from, readings[i].to)
}

pub fn build(marker_count: Size, readings: [Measurement]) -> Network {
  require readings.all(reading => reading.from < marker_count and reading.to < marker_count)
  claim result.groups.size == marker_count and result.levels.size == marker_count
  claim result.is_connecting.size == readings.size
  claim every i in 0..readings.size { result.is_connecting[i] == is_earliest(readings, i) }
  claim every a in 0..marker_count {
    every b in 0..marker_count {
      (result.groups[a] == result.groups[b]) == are_connected(readings, readings.size, a, b)
    }
  }

  claim every i, reading in readings {
    if result.is_connecting[i] { result.rise(reading.from, reading.to) == reading.difference }
  }

  var groups = List.filled_by(marker_count, marker => Size(marker))
  var levels = List.filled(marker_count, 0), is_connecting = List<Bool>()
  for count, reading in readings {
    invariant groups.size == marker_count and levels.size == marker_count
    invariant is_connecting.size == count
    invariant every i in 0..count { is_connecting[i] == is_earliest(readings, i) }
    invariant every a in 0..marker_count {
      every b in 0..marker_count {
        (groups[a] == groups[b]) == are_connected(readings, count, a, b)
      }
    }

    invariant every i in 0..count {
      if is_connecting[i] {
        groups[readings[i].from] == groups[readings[i].to]
          and levels[readings[i].to] - levels[readings[i].from] == readings[i].difference
      }
    }

    connects = not reading.is_set_aside and groups[reading.from] != groups[reading.to]
    if connects { join(edit groups, edit levels, reading) }
    is_connecting.push(connects)
  }

  Network { groups, levels, is_connecting }
}

// Moves the whole group at the reading's far end up or down until the reading fits, and makes it
// part of the group at the near end.
fn join(edit groups: List<Size>, edit levels: List<Int>, reading: Measurement) {
  (near, far) = (groups[reading.from], groups[reading.to])
  shift = levels[reading.from] + reading.difference - levels[reading.to]
  levels =
    List.filled_by(levels.size, m => if groups[m] == far { levels[m] + shift } else { levels[m] })
  groups = groups.map(group => if group == far { near } else { group })
}

// How much higher `to` is than `from`, or none if they aren't connected.
pub fn Network.rise(self, from: Size, to: Size) -> Int? {
  if @groups[from] == @groups[to] { @levels[to] - @levels[from] } else { none }
}

// Each marker's height in millimeters, given that of the marker `known`.
pub fn Network.heights(self, known: Size, known_height: Int) -> List<Int?> {
  List.filled_by(@groups.size, marker => @rise(known, marker).map(rise => known_height + rise))
}
