// Small controls that many screens use.
import icons { Drawing, Icon }

// An input and its label. If what's typed is refused, Stet puts the reason after the label, inside
// the div.
pub view Field(label: Str, ...input) {<div><label>{label} <input .../></label></div>}

// A field for a RaceTime. Without `min`, a year such as 0027 would be refused in other words than
// RaceTime's, which say that 1000 will do.
pub view TimeField(label: Str, ...input) {
  <div><label>{label} <input type="datetime-local" min="0001-01-01T00:00" .../></label></div>
}

// It's not `type="email"`, with which some browsers refuse émile@example.com in words of their own,
// and change bo@exämple.com to another address, before the server can judge them.
pub view EmailField(label: Str, ...input) {
  <div>
    <label>
      {label}
      <input name="email" inputmode="email" autocapitalize="none" spellcheck="false" required .../>
    </label>
  </div>
}

pub view FormButtons(label: Str, on.cancel) {
  <footer>
    <button type="button" on.click={on.cancel()}>"Cancel"</button>
    <button class="primary">{label}</button>
  </footer>
}

// A button on a row or a card. `object` tells a screen reader which one.
pub view IconButton(icon: Drawing, verb: Str, object: Str, ...button) {
  <button type="button" class="ghost small icon" aria-label="{verb} {object}" data-tip={verb} ...>
    <Icon name={icon}/>
  </button>
}
