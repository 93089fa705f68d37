// The choices in a select for a marker.
import /share/course { Markers }
import /share/words

pub view MarkerOptions(markers: Markers) {
  for marker in markers {
    <option value={marker.id}>"{marker.name} ({words.km(marker.km)})"</option>
  }
}
