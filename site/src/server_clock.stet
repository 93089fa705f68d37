// Tells the page what a race's clock reads, by the server's time. The phone's clocks only measure
// how long ago the server said so.
import calls
import tab
import /share/race_time { RaceTime, UtcOffset }
import ./clock_reading { PhoneTime, Reading }
import ./phone { PhoneClock }

port Site at "/" {
  time() within slowest_answer -> Moment at "GET /time"
}

// The slowest answer, the wait for the next and a tick have to add up to under a minute.
const slowest_answer = 20s
const time_between_questions = 20s

var reading: Reading? = none
var ticked = read_phone()

live time_at_tick = @reading.map(it => it.time_at(@ticked))

// What a race's clock reads. It's none until the server has first answered.
pub fn now(offset: UtcOffset) -> RaceTime? { race_time.read_clock(offset, try @time_at_tick) }

// What it read when Clock.monotonic read `steady`.
pub fn at_instant(offset: UtcOffset, steady: MonotonicTime) -> RaceTime? {
  race_time.read_clock(offset, (try @time_at_tick) + (steady - @ticked.steady))
}

// What it reads as this is called, for saving. `now` won't do, since on a phone that has just woken
// it's still the time at which that fell asleep.
pub fn at_press(offset: UtcOffset) -> RaceTime? {
  race_time.read_clock(offset, try await time_of_press())
}

fn time_of_press() -> Moment? {
  pressed = read_phone()
  last = @reading else return await ask()
  if last.is_fresh(pressed) { return last.time_at(pressed) }
  (await calls.with_timeout(3s, () => await ask())) else last.time_at(pressed)
}

fn read_phone() -> PhoneTime {
  PhoneTime { date: PhoneClock.now(), steady: Clock.monotonic() }
}

// Returns none if there's no answer, or if it's too old to use, as when the phone slept meanwhile.
fn ask() -> Moment? {
  asked = read_phone()
  said = await Site.time() catch _ { return none }
  came = read_phone()
  if came.since(asked) > slowest_answer { return none }
  (@reading, @ticked) = (Reading { said, came }, came)
  said
}

task keep_in_step {
  run while tab.visible
  restart on tab.online

  loop {
    answer = await ask()
    await sleep(if answer is none { 5s } else { time_between_questions })
  }
}

task tick {
  run while tab.visible

  loop {
    @ticked = read_phone()
    await sleep(10s)
  }
}
