// A box for a marker, or for a number that's read as one.
import browser
import page
import ../../share/ends { End }

// `wanted` says what to enter instead, if what's there is refused.
pub view NumberBox(label: Text, edit number: End, wanted: Text?, if_empty: Text = "") {
  var id = page.uuid()

  // What was typed, such as "80.", stays until a link or another control changes the number.
  var typed = ""
  var read_as = End.empty
  live shown = if @number == @read_as { @typed } else { "{@number}" }

  fn enter(text: Text) {
    @number = End.typed(text, has_decimal_comma())
    (@typed, @read_as) = (text, @number)
  }

  <label>
    {label}
    <input
      inputmode="decimal"
      placeholder={if_empty}
      value={@shown}
      aria-invalid={wanted is not none}
      aria-describedby={if wanted is not none { "wanted-{@id}" }}
      on.input={enter(value)}
    />
  </label>
  if wanted is some(message) {
    <small id="wanted-{@id}" class="field-error" role="alert">{message}</small>
  }
}

pub const marker_wanted = "Enter a number from 0 to 99,999 with at most one decimal place."

// This goes by the device, whose keypad may have no point. `locale.decimal_mark` is the page's.
fn has_decimal_comma() -> Bool {
  // The browser throws if its own language isn't a valid tag.
  numbers = NumberFormat(navigator.language) catch _ { return false }
  numbers.format(0.5).has(',')
}
