// A race, as one follower sees it.
import icons { Icon }
import router
import widgets/dialog
import /share/words
import /src/following { FollowedRace }
import ./banner { Banner }
import ./cheers_screen { CheerForm }
import ./crew_desk { CrewDesk }
import ./dashboard { Dashboard }
import ./layout { Shell }
import ./pass_forms { KindBadge }

view FollowScreen(race_id: Text) at "/follow/{race_id}" in Shell {
  live followed = await Server.following.one(race_id)

  fn hand_back() {
    detail = "To follow this race again, you'd need a new one from {@followed.runner}."
    if await dialog.confirm("Hand your pass back?", detail: detail, accept: "Hand it back") {
      await Server.following.hand_back(race_id)
      router.push("/")
    }
  }

  <title>{@followed.name}</title>
  <main class="flow">
    <FollowerView followed={@followed}/>
    <div><button class="ghost small" on.click={await hand_back()}>"Stop following"</button></div>
  </main>
}

// A preview shows the follower's forms too, but they can't be used.
pub view FollowerView(followed: FollowedRace, is_preview: Bool = false) {
  live last_day = words.day_and_year(followed.last_day)

  <div class="stack follower-view">
    if followed.diary is some(diary) {
      <Banner
        eyebrow="Following {followed.runner}"
        details={diary.setup.details}
        markers={diary.setup.markers}
      />
      <p class="terms">
        <KindBadge kind={followed.kind}/>
        <span>
          if followed.delay == 0 {
            "Your pass has no delay"
          } else {
            "Your pass has a delay of {words.duration(followed.delay)}"
          }
          ", and its last day is {@last_day}."
        </span>
      </p>
      if followed.kind is :crew {
        <CrewDesk race_id={followed.race_id} diary={diary} is_preview={is_preview}/>
      }
      <Dashboard setup={diary.setup} progress={diary.progress}/>
      <fieldset class="stack" disabled={is_preview}>
        <CheerForm race_id={followed.race_id} runner={followed.runner}/>
      </fieldset>
    } else {
      <div class="empty">
        <Icon name={icons.calendar_x}/>
        <h1>"Your pass has ended"</h1>
        <p>
          "Its last day was {@last_day}. To go on following {followed.name}, ask {followed.runner} to extend it."
        </p>
      </div>
    }
  </div>
}
