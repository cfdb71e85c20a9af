// The panels that lie over the picture.
import icons { Icon }
import ./park { ParkButton }
import ./presses { Button }
import ./readout { Arrow, Edge, Gauge, Ledger, Progress, Readout }
import ./rules/soil { Soil, Stress }
import ./sim/job { wreck_limit }
import ./sim/shifts { ships_per_shift }

pub view Hud(
  readout: Readout,
  best: Int?,
  can_park: Bool,
  park_edge: Edge,
  on.take_job,
  on.new_lot,
  on.quit,
  on.park,
) {
  <div class="top">
    <header>
      <h1>"Parking on Moon Dust"</h1>
      <div class="score">
        <span class="standing">"{readout.standing} parked"</span>
        <span class="stars" title="Your stars">"★ {readout.stars}"</span>
        if best is some(total) { <span class="best">"Best {total}"</span> }
      </div>
      <p class="hint">
        "Press and hold to lead the ship, and let go to cut its engine."
        <span class="wide-only">" Or fly with " <kbd>"←"</kbd> <kbd>"↑"</kbd> <kbd>"→"</kbd></span>
      </p>
      <div class="actions">
        if readout.progress is none {
          <Button kind={:panel_button} class="small take-job" on.choose={on.take_job()}>
            <Icon name={icons.key_round}/>"Take the job"
          </Button>
          <Button kind={:panel_button} class="small" on.choose={on.new_lot()}>
            <Icon name={icons.refresh_cw}/>"New lot"
          </Button>
        } else {
          <Button kind={:panel_button} class="small" on.choose={on.quit()}>
            <Icon name={icons.log_out}/>"Quit"
          </Button>
        }
      </div>
    </header>
    <section class="ship" aria-label="The arriving ship">
      <h2>{readout.ship_name} <small>{readout.status}</small></h2>
      <dl>
        for gauge in readout.gauges { <Dial gauge={gauge}/> }
      </dl>
    </section>
    if readout.progress is some(progress) { <JobPanel progress={progress}/> }
  </div>
  <footer>
    <Soils stress={readout.stress}/>
    <Grains ledger={readout.ledger}/>
    if can_park { <ParkButton edge={park_edge} on.park={on.park()}/> }
  </footer>
}

pub view BayArrow(arrow: Arrow) {
  <div
    class="arrow {arrow.edge.name}"
    role="img"
    aria-label="The marked bay is to the {arrow.edge.name}"
    style.top="{arrow.top * 100}%"
  >
    <Icon name={if arrow.edge == :left { icons.arrow_big_left } else { icons.arrow_big_right }}/>
  </div>
}

view JobPanel(progress: Progress) {
  <section class="job" aria-label="The job">
    <dl>
      <div><dt>"Shift"</dt><dd>"{progress.shift}"</dd></div>
      <div><dt>"Ship"</dt><dd>"{progress.turn} of {ships_per_shift}"</dd></div>
      <div class.met={progress.stars >= progress.quota}>
        <dt>"Stars"</dt><dd>"{progress.stars} of {progress.quota}"</dd>
      </div>
      <div class.at-risk={progress.wrecks >= wreck_limit - 1}>
        <dt>"Wrecks"</dt><dd>"{progress.wrecks} of {wreck_limit}"</dd>
      </div>
    </dl>
  </section>
}

view Dial(gauge: Gauge) {
  <div class="gauge" class.over={gauge.is_over}>
    <dt>{gauge.label}</dt>
    <dd>{gauge.value}</dd>
    <dd class="bar" aria-hidden="true">
      <span style.width="{(gauge.fullness.clamp(0, 1) * 100).to_int_clamped()}%"></span>
    </dd>
  </div>
}

// A soil lights up while the exhaust is strong enough to move it.
view Soils(stress: Stress) {
  <div class="soils">
    <span class="stress">"Exhaust " <b>"{stress} Pa"</b></span>
    for kind in Soil.all.filter(kind => kind != :bedrock) {
      <span class="soil soil-{kind.name}" class.yielding={kind.yields_to(stress)}>
        {kind.title} <small class="wide-only">" {kind.resistance}"</small>
      </span>
    }
  </div>
}

view Grains(ledger: Ledger) {
  <p class="ledger">
    "Grains blown loose: " <b>{ledger.loosened.with_commas()}</b> " = "
    <b>{ledger.landed.with_commas()}</b> " landed + "
    <b>{ledger.airborne.with_commas()}</b> " flying + "
    <b>{ledger.gone.with_commas()}</b> " off the map"
  </p>
}
