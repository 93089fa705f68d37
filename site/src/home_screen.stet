// The first screen, which lists someone's races.
import icons { Icon }
import /share/words
import /src/races { OwnRace }
import ./layout { Shell }

view HomeScreen() at "/" in Shell {
  live own_races = await Server.races.mine()

  <main class="flow">
    <header>
      <h1>"Races"</h1>
      <a class="button primary" href="/new"><Icon name={icons.plus}/>"New race"</a>
    </header>
    <div class="cards">
      for own in @own_races { <OwnRaceCard own={own}/> }
    </div>
  </main>
}

view OwnRaceCard(own: OwnRace) {
  <a class="card race-card" href="/races/{own.id}/progress">
    <h3>{own.details.name}</h3>
    <p class="muted">"{words.km(own.length)} · {words.day_and_year(own.details.start.date())}"</p>
  </a>
}
