// Who wrote a report or directions, as far as the reader may know.
import ../../src/state { Byline }

pub fn author(byline: Byline) -> Text {
  if byline.is_mine { "you" } else { byline.name else "a hiker" }
}

// For each form in which a hiker writes something.
pub view WhoSeesYourName() {
  <small class="muted">
    "So that nobody can follow you, only you and the stewards ever see your name on this."
  </small>
}
