// The runner's own dashboard, with nothing delayed or hidden.
import /share/span
import /src/races
import /src/stretches
import ./dashboard { Dashboard }
import ./race_layout { RaceLayout }

view OverviewScreen(race_id: Text) at "/races/{race_id}/progress" in RaceLayout {
  live setup = await Server.races.setup(race_id)
  live progress = await Server.races.full_progress(race_id)
  live own_stretches = await Server.stretches.list(race_id)
  live private_spans = span.combined(@own_stretches.map(own => own.details.span))

  <Dashboard setup={@setup} progress={@progress} private_spans={@private_spans}/>
}
