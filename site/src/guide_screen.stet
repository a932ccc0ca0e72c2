// The first screen: the trail's water, in walking order.
import ../../src/sources
import ./layout { Layout }

view GuideScreen() at "/" in Layout {
  live listed = await Server.sources.list()

  <h1>"Water guide"</h1>
  <ol class="list">
    for source in @listed if not source.is_retired {
      <li>"{source.details.marker} {source.details.name}"</li>
    }
  </ol>
}
