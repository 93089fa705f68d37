import /share/course { Km }

type Small = Int where 1 <= it <= 6
type Drawn = List<(Small, Small)> where it.size <= 9

fn passing(km: Int, minute: Int) -> Passing {
  Passing {
    marker: Marker { id: km, name: "Well", km: Km.units(km * 10) },
    at: RaceTime { minute },
  }
}

// Tries every way to go on from `km` at `minute`.
fn longest_size(drawn: Drawn, km: Int, minute: Int) -> Int {
  onward = drawn.filter(next => next.0 > km and next.1 > minute)
  onward.map(next => 1 + longest_size(drawn, next.0, next.1)).max() else 0
}

test "no forward series is longer than the one that's chosen" (drawn: Drawn) {
  chosen = longest_forward_series(drawn.map(((km, minute)) => passing(km, minute)))
  expect chosen.size == longest_size(drawn, 0, 0)
}

test "one time on the wrong day doesn't push out the ones after it" {
  right = [passing(2, 20), passing(3, 30)]
  expect longest_forward_series([passing(1, 1450), right[0], right[1]]) == right
}

test "of two times for one marker, the earlier counts unless only the later moves forward" {
  expect longest_forward_series([passing(1, 12), passing(1, 10)]) == [passing(1, 10)]
  expect longest_forward_series([passing(1, 10), passing(2, 5), passing(2, 20)])
    == [passing(1, 10), passing(2, 20)]
}

test "of two equally long series, the one that ends sooner counts, though it's at another marker" {
  expect longest_forward_series([passing(1, 10), passing(2, 40), passing(3, 30)])
    == [passing(1, 10), passing(3, 30)]
}

test "of two markers in the same minute, the farther counts" {
  expect longest_forward_series([passing(1, 10), passing(2, 10)]) == [passing(2, 10)]
  expect longest_forward_series([passing(2, 10), passing(1, 10)]) == [passing(2, 10)]
}

test "if two equally long series end alike, the passing before that decides" {
  expect longest_forward_series([passing(1, each(20, 25)), passing(2, 20), passing(3, 30)])
    == [passing(2, 20), passing(3, 30)]
}

// Every series that goes on from `km` at `minute`, each with its last passing first.
fn all_series(drawn: Drawn, km: Int, minute: Int) -> List<List<(Small, Small)>> {
  var found: List<List<(Small, Small)>> = [[]]
  for next in drawn.filter(it => it.0 > km and it.1 > minute) {
    for onward in all_series(drawn, next.0, next.1) { found.push(onward + [next]) }
  }

  found
}

test "the series that's chosen is the best of them all, by the rule for ties" (drawn: Drawn) {
  best = all_series(drawn, 0, 0)
      .min_by(series => { (-series.size, series.map(((km, minute)) => (minute, -km))) })
    else never

  expect longest_forward_series(drawn.map(((km, minute)) => passing(km, minute)))
    == best.reversed().map(((km, minute)) => passing(km, minute))
}
