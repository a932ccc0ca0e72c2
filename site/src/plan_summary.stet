// The figures at the top of the guide.
import ../../share/water
import ./plan { Plan }

pub view PlanSummary(plan: Plan) {
  live ends = plan.driest_ends()
  live todays = plan.driest_today().length()
  live hinted = plan.stops.count(stop => stop.hint is not none)

  <dl class="figures">
    <div class="driest">
      <dt>"Longest dry distance"</dt>
      <dd class="figure">{plan.unit.length(plan.driest.length())}</dd>
      <dd>"From {plan.water_at(@ends.0)} to {plan.water_at(@ends.1)}"</dd>
      if @todays < plan.driest.length() {
        <dd class="todays">"That's on your trip. Today it's {plan.unit.length(@todays)}."</dd>
      }
      if @hinted > 0 { <dd>"Hints never shorten this."</dd> }
    </div>
    <div>
      <dt><span class="dot is-flowing"></span>"Flowing"</dt>
      <dd class="figure">{plan.count(:flowing)}</dd>
      <dd>"in the last {water.recent_days} days"</dd>
    </div>
    <div>
      <dt><span class="dot is-dry"></span>"Dry"</dt>
      <dd class="figure">{plan.count(:dry)}</dd>
      <dd>"in the last {water.recent_days} days"</dd>
    </div>
    <div>
      <dt><span class="dot is-unsure"></span>"Unsure"</dt>
      <dd class="figure">{plan.count(:unsure)}</dd>
      <dd>
        "not seen lately" if @hinted > 0 { ", {@hinted} with a hint" }
      </dd>
    </div>
  </dl>
}
