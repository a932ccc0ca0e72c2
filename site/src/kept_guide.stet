// What a tab keeps of the guide once its screen has gone, so that it can come back with no signal.
import calls { CallError }
import router
import ../../src/guide { Guide }

pub type Fetched = not_yet | no_sources | listed(Guide)

var last_fetched = Fetched.not_yet

// This has the last stretch and trip.
pub var address: Href = "/"

pub live has_guide = @last_fetched is :listed(_)

// For the guide's screen. It follows the server, and until that answers, gives what was kept. The
// query isn't awaited, since the screen couldn't then be opened with no signal.
pub helper follow() {
  live reply = Server.guide.whole()
  pub live failure: CallError? = @reply.failure

  pub live latest: Fetched = match @reply {
    some(some(guide)) => :listed(guide)
    some(none) => :no_sources
    none => @last_fetched
  }

  task keep_guide {
    restart on @latest

    @last_fetched = @latest
  }

  task keep_address {
    restart on router.shown_url()

    @address = router.with_current_query("/")
  }
}
