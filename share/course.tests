fn outline(distance: Distance, spacing: Distance) -> List<Text> {
  (evenly_marked(distance, spacing) else return []).map(marker => "{marker.name} {marker.km}")
}

test "checkpoints are evenly spaced, and the last leg takes what's left" {
  expect outline(25.5, 10.0) == ["Checkpoint 1 10.0", "Checkpoint 2 20.0", "Finish 25.5"]
  expect outline(20.0, 10.0) == ["Checkpoint 1 10.0", "Finish 20.0"]
  expect outline(5.0, 10.0) == ["Finish 5.0"]
}

test "a course has at most 200 markers" {
  expect outline(200.0, 1.0).size == 200
  expect evenly_marked(200.1, 1.0) is none
}

test "no two markers share an id or a distance" {
  well = Marker { id: 1, name: "Well", km: 10.0 }
  expect Markers.of([well, Marker { ..well, id: 2 }]) is none
  expect Markers.of([well, Marker { ..well, km: 20.0 }]) is none
  expect Markers.of([]) is none
}
