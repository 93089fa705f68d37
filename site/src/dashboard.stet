// How the race is going. The runner and her followers get the same views, of different figures.
import icons { Icon }
import /share/span { Span }
import /src/model/progress { Progress }
import /src/races { Setup }
import ./chart { Chart }
import ./figures { Figures }
import ./splits_table { SplitsTable }
import ./stages_table { StagesTable }

// Only the runner has `private_spans`.
pub view Dashboard(setup: Setup, progress: Progress, private_spans: List<Span> = []) {
  live has_camps = setup.markers.any(it => it.camp is not none)

  if progress.splits.is_empty() {
    <div class="empty">
      <Icon name={icons.hourglass}/>
      <h2>"No times to show yet"</h2>
      <p>"The chart, the pace and an estimated finish will appear here with the first one."</p>
    </div>
    if @has_camps { <StagesCard progress={progress}/> }
  } else {
    <div class="stack dashboard">
      <Figures setup={setup} progress={progress}/>
      <div class="card stack">
        <hgroup>
          <h2>"Across the course"</h2>
          <p>"Times are often logged late or kept private, so a gap needn't mean bad news."</p>
        </hgroup>
        <Chart setup={setup} progress={progress} private_spans={private_spans}/>
      </div>
      if @has_camps { <StagesCard progress={progress}/> }
      <div class="card stack">
        <h2>"Marker by marker"</h2>
        <SplitsTable splits={progress.splits} has_camps={@has_camps}/>
      </div>
    </div>
  }
}

view StagesCard(progress: Progress) {
  <div class="card stack"><h2>"Stage by stage"</h2><StagesTable stages={progress.stages}/></div>
}
