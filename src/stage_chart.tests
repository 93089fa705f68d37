// The chart of a race with camps. Its lines are read back as times and distances.
import test_tabs { BrowserTab, css }
import server/scenarios
import /share/race_time { RaceTime, march }
import /share/words
import ./helpers { log_all, stage_race }
import ./main { play }

with scenarios, test_tabs

// A chart that runs from Monday at 08:00 to `end`, and is 90 km high.
data Drawn { tab: BrowserTab, end: RaceTime }

fn chart_of(times: [(Int, Str)], end: Str) -> Drawn {
  (ann, race_id) = stage_race()
  log_all(ann, race_id, times)
  Drawn { tab: ann.open_tab("/races/{race_id}/progress"), end: march(end) }
}

fn Drawn.point(self, selector: Str, x: Str, y: Str) -> Text {
  start = march("01 08:00").minute
  minute = start + @scaled(selector, x, @end.minute - start)
  "{words.weekday_and_time(RaceTime { minute })} {90 - @scaled(selector, y, 90)}"
}

fn Drawn.scaled(self, selector: Str, attribute: Str, whole: Int) -> Int {
  percent = @tab.attribute(css(selector), attribute)?.replace("%", "").to_float() else never
  (percent * F64(whole) / 100.0).round().to_int() else never
}

// The selectors of the chart's own children that match, in order.
fn Drawn.each_of(self, selector: Str) -> List<Text> {
  children = List.filled_by(@tab.count(css(".chart > svg > *")), i => {
    ".chart > svg > {selector}:nth-child({i + 1})"
  })

  children.filter(it => @tab.count(css(it)) == 1)
}

fn Drawn.lines(self) -> List<Text> {
  @each_of("line:not(.grid)").map(line => {
    class = @tab.attribute(css(line), "class") else never
    kind = ["gap", "estimate", "leg"].first_where(it => class.contains(it)) else never
    "{@point(line, "x1", "y1")} {kind} {@point(line, "x2", "y2")}"
  })
}

fn Drawn.camps(self) -> List<Text> { @each_of(".camp").map(camp => @point(camp, "x", "y")) }

test "the chart marks the camps, and is level from an arrival to the restart" {
  play(() => {
    chart = chart_of([(1, "01 09:40"), (3, "01 13:00"), (4, "02 10:20")], end: "03 12:30")
    expect chart.lines() == [
      "Mon 08:00 0 leg Mon 09:40 10",
      "Mon 09:40 10 gap Mon 13:00 30",
      "Mon 13:00 30 leg Tue 08:00 30",
      "Tue 08:00 30 leg Tue 10:20 40",
      "Tue 10:20 40 estimate Tue 14:00 60",
      "Tue 14:00 60 estimate Wed 07:00 60",
      "Wed 07:00 60 estimate Wed 12:30 90",
    ]

    expect chart.camps() == ["Tue 08:00 30", "Wed 07:00 60"] and chart.tab.is_visible("Camp")
    expect chart.tab.attribute(css("{chart.each_of(".camp")[0]} path"), "data-tip")
      == "Camp at Checkpoint 3, 30 km: restart Tue 2 Mar, 08:00"
  })
}

test "while she's in camp, the estimate waits for the restart" {
  play(() => {
    expect chart_of([(6, "02 13:00")], end: "03 12:00").lines() == [
      "Mon 08:00 0 gap Tue 08:00 30",
      "Tue 08:00 30 gap Tue 13:00 60",
      "Tue 13:00 60 estimate Wed 07:00 60",
      "Wed 07:00 60 estimate Wed 12:00 90",
    ]
  })
}

test "a gap leads to each camp that has no split, even from the marker before it" {
  play(() => {
    expect chart_of([(2, "01 11:20"), (7, "03 08:40")], end: "03 12:00").lines() == [
      "Mon 08:00 0 gap Mon 11:20 20",
      "Mon 11:20 20 gap Tue 08:00 30",
      "Tue 08:00 30 gap Wed 07:00 60",
      "Wed 07:00 60 leg Wed 08:40 70",
      "Wed 08:40 70 estimate Wed 12:00 90",
    ]
  })
}

test "an estimate that's after the restart doesn't go back to it" {
  play(() => {
    chart = chart_of([(1, "01 18:00")], end: "05 02:00")
    expect chart.lines()[1..] == [
      "Mon 18:00 10 estimate Tue 14:00 30",
      "Tue 14:00 30 estimate Wed 20:00 60",
      "Wed 20:00 60 estimate Fri 02:00 90",
    ]

    expect chart.camps() == ["Tue 14:00 30", "Wed 20:00 60"]
  })
}

test "a time short of a camp, in the minute of its restart, doesn't put her in two places" {
  play(() => {
    chart = chart_of([(2, "02 08:00"), (4, "02 10:00"), (9, "03 12:00")], end: "03 12:00")
    expect chart.lines()[..2] == ["Mon 08:00 0 gap Tue 08:00 20", "Tue 08:00 20 gap Tue 10:00 40"]
    expect chart.camps() == ["Tue 08:00 30", "Wed 07:00 60"]
  })
}
