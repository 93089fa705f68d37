// The time by this device. No query returns the server's, since a screen that follows changes would
// then show when a hidden entry was saved.
import ./phone { PhoneClock }

pub var now = PhoneClock.now()

task tick {
  loop {
    await sleep(10s)
    @now = PhoneClock.now()
  }
}
