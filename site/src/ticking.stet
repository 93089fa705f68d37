// The time by the server. The phone's clocks only measure how long ago it said so.
import calls
import tab
import ./clock_reading { PhoneTime, Reading }
import ./phone { PhoneClock }

port Site at "/" {
  time() within slowest_answer -> Moment at "GET /time"
}

// The slowest answer, the wait for the next and a tick have to add up to under a minute.
const slowest_answer = 20s
const time_between_questions = 20s

var reading: Reading? = none
var ticked = read_phone()

// It's none until the server has first answered.
pub live now = @reading.map(it => it.time_at(@ticked))

// What the time was when Clock.monotonic read `steady`.
pub fn time_at(steady: MonotonicTime) -> Moment? { @now.map(it => it + (steady - @ticked.steady)) }

// The time at which this is called, for saving. `now` won't do, since on a phone that has just
// woken it's still the time at which that fell asleep.
pub fn time_of_press() -> Moment? {
  pressed = read_phone()
  last = @reading else return await ask()
  if last.is_fresh(pressed) { return last.time_at(pressed) }
  (await calls.with_timeout(3s, () => await ask())) else last.time_at(pressed)
}

fn read_phone() -> PhoneTime {
  PhoneTime { date: PhoneClock.now(), steady: Clock.monotonic() }
}

// Returns none if there's no answer, or if it's too old to use, as when the phone slept meanwhile.
fn ask() -> Moment? {
  asked = read_phone()
  said = await Site.time() catch _ { return none }
  came = read_phone()
  if came.since(asked) > slowest_answer { return none }
  (@reading, @ticked) = (Reading { said, came }, came)
  said
}

task keep_in_step {
  run while tab.visible
  restart on tab.online

  loop {
    answer = await ask()
    await sleep(if answer is none { 5s } else { time_between_questions })
  }
}

task tick {
  run while tab.visible

  loop {
    @ticked = read_phone()
    await sleep(10s)
  }
}
