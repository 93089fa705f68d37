// The runner's own dashboard, with nothing delayed or hidden.
import /src/races
import ./dashboard { Dashboard }
import ./race_layout { RaceLayout }

view OverviewScreen(race_id: Text) at "/races/{race_id}/progress" in RaceLayout {
  live setup = await Server.races.setup(race_id)
  live progress = await Server.races.full_progress(race_id)

  <Dashboard setup={@setup} progress={@progress}/>
}
