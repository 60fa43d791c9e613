// A survey as the server sends it to the page. Both work out its findings from this.
import ./findings { Findings, Sheet }
import ./measures { AllowedError, Difference, Distance, Height, Rate }
import ./network { Measurement }

pub type SurveyName = Text
  where not it.is_blank() and it.char_count() <= 80, "Enter a name of up to 80 characters."

// It has to fit in a drawing.
pub type MarkerName = Text
  where not it.is_blank() and it.char_count() <= 24, "Enter a name of up to 24 characters."

// What a chief decides about a survey.
pub data Setup {
  name: SurveyName,
  known_marker_id: Text,
  known_height: Height,
  allowed_error: AllowedError,
  rate: Rate?,
}

pub data Marker { key id: Text, name: MarkerName }

pub table Ruling | label: Str {
  set_aside      | "Set aside"
  put_back       | "Put back"
}

// `is_by_chief` is what they were then. Anyone can choose a name that looks like a chief's.
pub data Decision { ruling: Ruling, reason: Text, by: Text, is_by_chief: Bool, at: Moment }

pub data Correction { distance: Distance, reason: Text, by: Text, at: Moment }

// `from` and `to` are positions in the survey's list of markers.
pub data Reading {
  key number: Int,  // `network.reading_number` of its position
  from: Size,
  to: Size,
  difference: Difference,
  distance: Distance?,  // the one that counts
  reported_distance: Distance?,
  note: Text,
  crew: Text,
  reporter: Text,
  reported_at: Moment,
  is_set_aside: Bool,
  decisions: List<Decision>,
  corrections: List<Correction>,
  refusal: Text?,  // why the viewer may not set it aside or put it back
}

// The reason for the decision that stands, if that set the reading aside.
pub fn Reading.reason_set_aside(self) -> Text? {
  claim if @is_set_aside and not @decisions.is_empty() {
    result == @decisions[@decisions.size - 1].reason
  } else {
    result is none
  }

  if @is_set_aside { @decisions.last()?.reason } else { none }
}

// What someone saw of a reading when they decided. Counting its decisions catches one that was set
// aside and put back meanwhile.
pub data ReadingToDecide { number: Int, decision_count: Int }

pub fn Reading.to_decide(self) -> ReadingToDecide {
  ReadingToDecide { number: @number, decision_count: @decisions.size }
}

// What a chief saw of a reading when they corrected it. Counting its corrections catches one that
// was made and undone meanwhile.
pub data ReadingToCorrect { number: Int, correction_count: Int }

pub fn Reading.to_correct(self) -> ReadingToCorrect {
  ReadingToCorrect { number: @number, correction_count: @corrections.size }
}

// Markers are in the order that they were listed, and readings in the order they were reported.
pub data Survey {
  key id: Text,
  setup: Setup,
  is_locked: Bool,
  markers: List<Marker>,
  readings: List<Reading>,
  may_set_up: Bool,
}

pub fn Survey.position_of_marker(self, marker_id: Str) -> Size? {
  @markers.find_where(marker => marker.id == marker_id)
}

pub fn Survey.position_of_reading(self, number: Int) -> Size? {
  @readings.find_where(reading => reading.number == number)
}

// The positions of the readings to and from a marker, without those that are set aside.
pub fn Survey.still_counting_at(self, marker: Size) -> List<Size> {
  claim every i in 1..result.size { result[i - 1] < result[i] }
  claim every i, reading in @readings {
    result.has(i) == (not reading.is_set_aside and (reading.from == marker or reading.to == marker))
  }

  List.filled_by(@readings.size, position => Size(position)).filter(position => {
    reading = @readings[position]
    not reading.is_set_aside and (reading.from == marker or reading.to == marker)
  })
}

pub fn Survey.sheet(self) -> Sheet {
  // The sums are given the chief's setup and the crews' readings just as they are, signs and all.
  claim result.marker_count == @markers.size
  claim @markers.get(result.known_marker)?.id == @setup.known_marker_id
  claim result.known_height == @setup.known_height.units
  claim result.allowed_error == @setup.allowed_error and result.rate == @setup.rate
  claim result.readings.size == @readings.size
  claim every i, reading in @readings {
    result.readings[i].from == reading.from
      and result.readings[i].to == reading.to
      and result.readings[i].difference == reading.difference
      and result.readings[i].distance == reading.distance
      and result.readings[i].is_set_aside == reading.is_set_aside
  }

  Sheet {
    marker_count: @markers.size,
    known_marker: @position_of_marker(@setup.known_marker_id) else panic("it's never removed"),
    known_height: @setup.known_height.units,
    allowed_error: @setup.allowed_error,
    rate: @setup.rate,
    readings: @readings.map(Reading.measurement),
  }
}

fn Reading.measurement(self) -> Measurement {
  Measurement {
    from: @from,
    to: @to,
    difference: @difference,
    distance: @distance,
    is_set_aside: @is_set_aside,
  }
}

// The figures that say how a survey stands.
pub data Totals {
  markers: Int,
  heights: Int,
  readings: Int,
  checked: Int,
  unchecked: Int,
  set_aside: Int,
  loops: Int,
  failed_loops: Int,
  suspects: Int,
}

pub fn Totals.new(found: Findings) -> Totals {
  // The verdict goes by these, so no failed loop is left out of it.
  claim result.loops == found.loops.size
  claim (result.failed_loops == 0) == found.loops.all(it => it.passes)

  // Each reading is counted under one heading.
  claim result.checked + result.unchecked + result.set_aside + result.suspects == result.readings

  Totals {
    markers: found.heights.size,
    heights: found.heights.count(height => height is not none),
    readings: found.standings.size,
    checked: found.standings.count(standing => standing is :checked),
    unchecked: found.standings.count(standing => standing is :unchecked),
    set_aside: found.standings.count(standing => standing is :set_aside),
    loops: found.loops.size,
    failed_loops: found.loops.count(it => not it.passes),
    suspects: found.standings.count(standing => standing is :suspect),
  }
}
