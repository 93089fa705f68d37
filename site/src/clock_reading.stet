// Working out the server's time from what it last said, and how long ago that was.

// A phone's two clocks. Anyone can set `date`. Nobody can set `steady`, but it may stop while the
// phone sleeps.
pub data PhoneTime { date: Moment, steady: MonotonicTime }

// The clocks differ by less than this while the phone is awake and nobody sets it.
const jitter = 1s

// A date that has jumped forward is taken for sleep, since only the server could tell otherwise.
pub fn PhoneTime.since(self, earlier: PhoneTime) -> Duration {
  (by_date, by_steady) = (@date - earlier.date, @steady - earlier.steady)
  if by_date > by_steady + jitter { by_date } else { by_steady }
}

// It counts from when the answer came, so that it's a little behind and never ahead. The server
// would refuse a time that's ahead.
pub data Reading { said: Moment, came: PhoneTime }

pub fn Reading.time_at(self, phone: PhoneTime) -> Moment { @said + phone.since(@came) }

// Whether it's recent, and the phone shows no sign of having slept or been set since.
pub fn Reading.is_fresh(self, phone: PhoneTime) -> Bool {
  (by_date, by_steady) = (phone.date - @came.date, phone.steady - @came.steady)
  by_steady <= 30s and by_steady - jitter <= by_date <= by_steady + jitter
}
