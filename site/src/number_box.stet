// A box for one of a stretch's or a trip's numbers.
import browser
import page
import ../../share/given_numbers { GivenNumber }

// `wanted` says what to enter instead, if what's there is refused.
pub view NumberBox(label: Text, edit number: GivenNumber, wanted: Text?, if_empty: Text = "") {
  var id = page.uuid()

  // What was typed, such as "80.", stays until a link or another control changes the number.
  var typed = ""
  var read_as = GivenNumber.empty
  live shown = if @number == @read_as { @typed } else { "{@number}" }

  fn enter(text: Text) {
    @number = GivenNumber.typed(text, has_decimal_comma())
    (@typed, @read_as) = (text, @number)
  }

  <label>
    {label}
    <input
      inputmode="decimal"
      placeholder={if_empty}
      value={@shown}
      aria-invalid={wanted is not none}
      aria-describedby={if wanted is not none { "wanted-{@id}" }}
      on.input={enter(value)}
    />
  </label>
  if wanted is some(message) {
    <small id="wanted-{@id}" class="field-error" role="alert">{message}</small>
  }
}

pub const number_wanted = "Enter a number from 0 to 99,999 with at most one decimal place."

// This goes by the device, whose keypad may have no point. `locale.decimal_mark` is the page's.
fn has_decimal_comma() -> Bool {
  // The browser throws if its own language isn't a valid tag.
  numbers = NumberFormat(navigator.language) catch _ { return false }
  numbers.format(0.5).has(',')
}
