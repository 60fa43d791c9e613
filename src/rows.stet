// The rows that the server saves. A form shows the message that follows each `where`.
import ../share/measures { AllowedError, Difference, Distance, Height, Rate }
import ../share/survey { MarkerName, Ruling, SurveyName }

pub type UserName = Text
  where not it.is_blank() and it.char_count() <= 100, "Enter a name of up to 100 characters."

pub type CrewName = Text
  where not it.is_blank() and it.char_count() <= 40, "Enter a name of up to 40 characters."

// A crew that's disbanded is kept, since its readings still bear its name.
pub data Crew { name: CrewName, is_disbanded: Bool = false }

pub data Survey {
  name: SurveyName,
  known_marker_id: Text,
  known_height: Height,
  allowed_error: AllowedError,
  is_locked: Bool = false,
  rate: Rate? = none,
}

pub data Marker { name: MarkerName }

pub type Note = Text where it.char_count() <= 200, "Keep the note to 200 characters."

// `difference` is how much higher `to` is than `from`, and `distance` is the one that was reported.
pub data Reading {
  from_id: Text,
  to_id: Text,
  difference: Difference,
  note: Note,
  reporter_id: Text,
  reported_at: Moment,
  distance: Distance? = none,
} where from_id != to_id

pub type Reason = Text
  where not it.is_blank() and it.char_count() <= 200, "Say why, in up to 200 characters."

// `is_by_chief` is what they were then, so it outlasts a change of role.
pub data Decision { ruling: Ruling, reason: Reason, by_id: Text, is_by_chief: Bool, at: Moment }

// A distance that a chief gave a saved reading.
pub data Correction { distance: Distance, reason: Reason, by_id: Text, at: Moment }

// What each person and each crew was called at one time, by id.
pub data Names { people: Map<Text, UserName>, crews: Map<Text, Crew> }
