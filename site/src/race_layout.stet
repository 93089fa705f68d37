// The frame around a runner's screens for one race.
import router
import /src/races
import ./banner { Banner }
import ./layout { Shell }

pub view RaceLayout(race_id: Text, children: view()) at "/races/{race_id}" in Shell {
  live setup = await Server.races.setup(race_id)

  <title>{@setup.details.name}</title>
  <main class="flow">
    <Banner eyebrow="Your race" details={@setup.details} markers={@setup.markers}/>
    <nav class="sections" aria-label="This race">
      <SectionLink race_id={race_id} section="progress" label="Progress"/>
      <SectionLink race_id={race_id} section="log" label="Log"/>
      <SectionLink race_id={race_id} section="passes" label="Passes"/>
      <SectionLink race_id={race_id} section="private" label="Private"/>
      <SectionLink race_id={race_id} section="cheers" label="Cheers"/>
      <SectionLink race_id={race_id} section="course" label="Course"/>
    </nav>
    children()
  </main>
}

view SectionLink(race_id: Str, section: Str, label: Str) {
  live is_open = router.segments().get(2) == section

  <a href="/races/{race_id}/{section}" aria-current={if @is_open { "page" }}>
    {label}
  </a>
}
