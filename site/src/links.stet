// Once a session has ended, Stet loads a new document at the next link, which with no signal would
// lose the guide. It doesn't when code moves, so the page then follows its own links. Until then it
// leaves them to Stet, which brings back what was typed if the hiker returns.
import browser
import router

task follow_links {
  run while Server.session_ended

  document.on_click(
    click => {
      if click.ctrl_key or click.meta_key or click.shift_key or click.alt_key { return }
      link = click.target?.as<Element>()?.closest("a") else return
      to = Href.on_this_site(link.get_attribute("href") else return) else return
      click.prevent_default()
      router.push(to)
    },
    capture: true,
  )
  await until false
}
