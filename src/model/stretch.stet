// A stretch of time that a runner keeps private, as it's saved.
import /share/span { Span }

pub type Reason = Text where it.char_count() <= 80, "Keep it to 80 characters."

// It lists the ids of the passes that may see into it, and not those that may not, so that it's
// also hidden from a pass that she gives later.
pub data Stretch { span: Span, reason: Reason, open_to: List<Text> }

pub fn Stretch.is_hidden_from(self, pass_id: Str) -> Bool { not @open_to.has(pass_id) }

// For telling the runner what her stretches come to for each pass. visibility.stet does the hiding.
pub fn hidden_spans(stretches: [Stretch], pass_ids: [Text]) -> List<List<Span>> {
  openings = stretches.map(it => (it.span, Set.of(it.open_to)))
  pass_ids.map(id => span.combined(openings.filter(it => not it.1.has(id)).map(it => it.0)))
}
