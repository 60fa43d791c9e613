// Which way a reading or a leg goes, as every screen shows it.
import ../../share/survey { Survey }

// `from` and `to` are the markers' positions.
pub view Course(survey: Survey, from: Size, to: Size) {
  <span class="course">
    <MarkerName survey={survey} position={from}/>
    " " <span class="arrow">"→"</span> " "
    <MarkerName survey={survey} position={to}/>
  </span>
}

// For wherever the order of two names gives a direction.
pub view MarkerName(survey: Survey, position: Size) {
  <span class="marker-name">{survey.markers[position].name}</span>
}
