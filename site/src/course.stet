// Which way a reading or a leg goes, as every screen shows it.
import ../../share/survey { Survey }

// `from` and `to` are the markers' positions. A list can have 5,000 of these, so it's kept flat.
pub view Course(survey: Survey, from: Size, to: Size) {
  <span class="course">
    <span class="marker-name">{survey.markers[from].name}</span>
    <span class="arrow">" → "</span>
    <span class="marker-name">{survey.markers[to].name}</span>
  </span>
}

// For a sentence in which the order of two names gives a direction.
pub view NameInSentence(survey: Survey, position: Size) {
  <span class="marker-name">{survey.markers[position].name}</span>
}
