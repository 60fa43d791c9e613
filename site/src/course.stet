// Which way a reading or a leg goes, as every screen shows it.
import ../../share/survey { Survey }

// `from` and `to` are the markers' positions.
pub view Course(survey: Survey, from: Size, to: Size) {
  <span class="course">
    <span class="marker-name">{survey.markers[from].name}</span>
    " " <span class="arrow">"→"</span> " "
    <span class="marker-name">{survey.markers[to].name}</span>
  </span>
}
