// A follower's message to the runner, as it's saved.

pub type CheerText = Text
  where not it.is_blank() and it.char_count() <= 500, "Write a message of up to 500 characters."

pub data Cheer { text: CheerText, sent_at: Moment }
