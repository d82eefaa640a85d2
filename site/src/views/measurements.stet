// The range that's left for each measurement, drawn on a tape.
import ../body { Area }
import ../estimate { estimate }
import ../range { Range, anything }
import ../scale
import ../state

pub view Measurements() {
  <section class="panel" aria-labelledby="measurements-title">
    <h2 id="measurements-title"><span class="step">"2"</span>"What they say about you"</h2>
    for area in Area.all { <Measurement area={area}/> }
  </section>
}

pub view Measurement(area: Area) {
  <div class="measurement" data-area={area.name}>
    <span>{area.title}</span>
    match estimate(state.owned, area) {
      :within(range) => {
        <strong class.unknown={range == anything}>{state.unit.range(range)}</strong>
        <Tape area={area} range={range}/>
      }
      :about(length) => {
        <strong>"about {state.unit.length(length)}"</strong>
        <Tape area={area} range={Range { above: length, up_to: length }}/>
      }
      :impossible(_) => {
        <strong class="danger">"answers disagree"</strong>
        <Tape area={area} range={anything}/>
      }
    }
  </div>
}

pub view Tape(area: Area, range: Range) {
  span = scale.span(area, range)

  <div class="tape" aria-hidden="true">
    if range != anything {
      <div
        class="possible"
        class.has-floor={range.has_floor()}
        class.has-ceiling={range.has_ceiling()}
        class.point={range.above == range.up_to}
        style.left="{span.left}%"
        style.width="{span.width}%"
      ></div>
    }
    for tick in scale.ticks(area, state.unit) {
      <span class="tick" style.left="{tick.left}%">"{tick.number}"</span>
    }
  </div>
}
