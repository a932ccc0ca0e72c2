// Who wrote a report or directions, as far as the reader may know.
import ../../src/state { Byline }

pub fn author(byline: Byline) -> Text {
  if byline.is_mine { "you" } else { byline.name else "a hiker" }
}

pub view Author(byline: Byline) {
  if byline.account_id is some(id) {
    <a href="/people?account_id={id}">{author(byline)}</a>
  } else {
    {author(byline)}
  }
}

// For each form in which a hiker writes something.
pub view WhoSeesYourName() {
  <small class="muted">
    "So that nobody can follow you, only you and the stewards ever see your name on this."
  </small>
}
