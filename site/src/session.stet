// What the page does if its session ends. It mustn't reload, since there may be no signal for that.
import ../../src/account { Profile }

var has_been_signed_in = false
var is_signed_in = false

// Stet only says so if a call is refused or something is typed. Otherwise it just begins to get a
// visitor's results, though Back still shows the earlier ones.
pub live has_ended = Server.session_ended or (@has_been_signed_in and not @is_signed_in)

pub fn note(is_signed_in: Bool) {
  @is_signed_in = is_signed_in
  if is_signed_in { @has_been_signed_in = true }
}

// A query's result can outlast the session, though whoever is there is then a visitor.
pub fn unless_ended(me: Profile?) -> Profile? {
  if @has_ended { none } else { me }
}

var open_screens = 0

pub live hides_screen = @has_ended and @open_screens == 0

// A screen draws this while a visitor may see all that's on it. Any other is hidden once the
// session has ended.
pub view OpenToAnyone() {
  task count {
    @open_screens += 1
    on_exit(() => @open_screens -= 1)
    await until false
  }
}
