// Once a session has ended, or a call has been refused as out of date after a deploy, Stet loads a
// new document at the next link, which with no signal would lose the guide. It doesn't when code
// moves, so the page then follows its own links. Until then it leaves them to Stet, which brings
// back what was typed if the hiker returns.
import browser
import calls { CallError }
import notices
import router

var is_out_of_date = false

task watch_notices {
  run while notices.all.any(it => it.is_page_out_of_date)

  @is_out_of_date = true
}

// Stet has no notice of a refusal that the page shows itself, so whatever shows one draws this too.
// It shows nothing.
pub view FollowLinksIfOutOfDate(refusal: read CallError?) {
  task watch_refusal {
    run while refusal?.fault is some(:page_out_of_date)

    @is_out_of_date = true
  }
}

task follow_links {
  run while Server.session_ended or @is_out_of_date

  document.on_click(click => {
    if click.ctrl_key or click.meta_key or click.shift_key or click.alt_key { return }
    link = click.target?.as<Element>()?.closest("a") else return
    to = Href.on_this_site(link.get_attribute("href") else return) else return
    click.prevent_default()
    router.push(to)
  }, capture: true)

  await until false
}
