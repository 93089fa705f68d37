// The date and time that this device is set to. It's a port of its own so that a scene can set it
// wrong, since Clock is the server's there too.
pub port PhoneClock {
  now() -> Moment
}

pub data BuiltInClock {}

pub BuiltInClock is PhoneClock {
  fn now(self) -> Moment { Clock.now() }
}
