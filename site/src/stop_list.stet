// The guide's list of sources, drawn along a line that stands for the trail.
import ../../share/stops { Stop }
import ../../src/guide { Guide }
import ./sightings { LatestReport }

pub view StopList(guide: Guide) {
  <ol class="stops" aria-label="Water sources">
    for stop in guide.stops { <StopRow stop={stop} guide={guide}/> }
  </ol>
}

view StopRow(stop: Stop, guide: Guide) {
  <li class="stop">
    <span class="marker number">{stop.marker}</span>
    <span class="rail"><span class="dot is-{stop.status(guide.today).name}"></span></span>
    <div class="about">
      <div class="title"><h3>{stop.name}</h3><small>{stop.kind.label}</small></div>
      <LatestReport latest={stop.latest} today={guide.today}/>
    </div>
  </li>
}
