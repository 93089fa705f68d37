// The choices in a select for a race's clock.
import /share/race_time { UtcOffset }
import /share/words
import ./server_clock

// Each says what it reads now, since that's easier to check than an offset.
pub view ClockOptions() {
  for quarters in -48..=56 if quarters % 2 == 0 or odd_offsets.has(quarters * 15) {
    offset = UtcOffset.of(quarters * 15) else continue
    <option value={offset}>
      {words.utc_offset(offset)}
      if server_clock.now(offset) is some(now) { " (now {now.clock_face()})" }
    </option>
  }
}

// Nepal, Eucla and the Chatham Islands aren't on a half hour.
const odd_offsets: [Int] = [345, 525, 765, 825]
