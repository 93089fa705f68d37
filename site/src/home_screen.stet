// The first screen, which lists the races that someone runs, follows or has been offered.
import icons { Icon }
import router
import widgets/dialog
import /share/words
import /src/following { RaceCard }
import /src/offers { Offer }
import /src/races { Glance, OwnRace }
import /src/sample
import ./dunes { Dunes }
import ./layout { Shell }

view HomeScreen() at "/" in Shell {
  live own_races = await Server.races.mine()
  live followed_races = await Server.following.all()
  live offered_races = await Server.offers.list()

  <main class="flow">
    <header>
      <h1>"Races"</h1>
      <a class="button primary" href="/new"><Icon name={icons.plus}/>"New race"</a>
    </header>
    if @own_races.is_empty() and @followed_races.is_empty() and @offered_races.is_empty() {
      <Welcome/>
    }
    <div class="cards">
      for own in @own_races { <OwnRaceCard own={own}/> }
      for followed in @followed_races { <FollowedRaceCard followed={followed}/> }
    </div>
    if not @offered_races.is_empty() {
      <section class="stack">
        <hgroup>
          <h2>"Offers"</h2>
          <p>"Anyone can use any name, so check the address before you follow."</p>
        </hgroup>
        <ul class="list">
          for offer in @offered_races { <OfferRow offer={offer}/> }
        </ul>
      </section>
    }
  </main>
}

view Welcome() {
  <div class="columns welcome">
    <div class="empty">
      <Icon name={icons.footprints}/>
      <h2>"Running a race?"</h2>
      <p>"Start a new race, and then give passes to your crew, family and sponsors."</p>
      <button
        on.click={
          id = await Server.sample.create()
          router.push("/races/{id}/progress")
        }
      >
        "Try a sample race"
      </button>
    </div>
    <div class="empty">
      <Icon name={icons.binoculars}/>
      <h2>"Following someone?"</h2>
      <p>
        "Ask them for a pass at the address that you sign in with. Their race will arrive here as an offer, for you to follow."
      </p>
    </div>
  </div>
}

view OwnRaceCard(own: OwnRace) {
  <a class="card race-card" href="/races/{own.id}/progress">
    <CardTop eyebrow="Your race" name={own.name}/>
    <CardBody glance={own.glance}/>
  </a>
}

view FollowedRaceCard(followed: RaceCard) {
  <a class="card race-card" href="/follow/{followed.race_id}">
    <CardTop eyebrow="Following {followed.runner}" name={followed.name}/>
    if followed.glance is some(glance) {
      <CardBody glance={glance}/>
    } else {
      <p class="glance muted">"Your pass ended on {words.day_and_year(followed.last_day)}."</p>
    }
  </a>
}

view CardTop(eyebrow: Str, name: Str) {
  <div class="sky"><Dunes/><p class="eyebrow">{eyebrow}</p><h2>{name}</h2></div>
}

view CardBody(glance: Glance) {
  Glance { start, length, latest } = glance

  <div class="glance">
    <p class="muted">"{words.km(length)} · {words.day_and_year(start.date())}"</p>
    <span class="bar">
      <span style.width="{(latest?.marker.km.units else 0) * 100 / length.units}%"></span>
    </span>
    <p>
      if latest is some(passed) {
        "{words.km(passed.marker.km)} by {words.day_and_time(passed.at)}"
      } else {
        "No times to show yet"
      }
    </p>
  </div>
}

view OfferRow(offer: Offer) {
  live which = "{offer.name} from {offer.runner_address}"

  fn hand_back() {
    detail = "To follow {offer.name}, you'd need a new one from {offer.runner_address}."
    if await dialog.confirm("Hand your pass back?", detail: detail, accept: "Hand it back") {
      await Server.following.hand_back(offer.race_id)
    }
  }

  <li class="offer">
    <div>
      <h3>{offer.name}</h3>
      <p class="runner muted">"From {offer.runner}"</p>
      <p>"Signs in as " <strong class="address">{offer.runner_address}</strong></p>
    </div>
    <span class="row">
      <button aria-label="Follow {@which}" on.click={await Server.offers.follow(offer.race_id)}>
        "Follow"
      </button>
      <button class="ghost" aria-label="Hand back {@which}" on.click={await hand_back()}>
        "Hand back"
      </button>
    </span>
  </li>
}
