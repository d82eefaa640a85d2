// The figure in the new garment, with each area marked by how it will feel.
import ../body { Area }
import ../catalog { Garment }
import ../fit { Feel }
import ../forecast { forecast }
import ../outlook { Outlook }
import ../state
import ../words
import ./pictures { Mannequin }
import ./shapes

pub view FitDrawing(garment: Garment) {
  areas = garment.style.areas()
  summary = areas.map(
    area => "{words.part(area)} {words.forecast(area, forecast(state.owned, garment, area))}"
  )

  <svg
    class="fit"
    viewBox="-235 0 470 552"
    role="img"
    aria-label="{garment.title()}: {summary.join(", ")}"
  >
    <Mannequin wearing={garment.style}/>
    for area in areas {
      <Mark area={area} outlook={forecast(state.owned, garment, area)}/>
    }
  </svg>
  <ul class="legend" aria-label="Key">
    for feel in Feel.all {
      <li data-feel={feel.name}>{words.legend(areas, feel)}</li>
    }
    <li class="uncertain">"uncertain"</li>
  </ul>
}

// An uncertain area is striped in the colors of the tightest and the loosest that it could be.
view Mark(area: Area, outlook: Outlook?) {
  known = outlook?.if_known()
  certain = outlook?.certain_feel()
  pin = shapes.pin(area)

  <g class="mark" class.unknown={known is none} data-area={area.name}>
    <Label area={area} outlook={outlook}/>
    <path class="halo" d={shapes.band(area)}/>
    <path class="band base" data-feel={known?.tightest.name} d={shapes.band(area)}/>
    if certain is none {
      <path class="band stripes" data-feel={known?.loosest.name} d={shapes.band(area)}/>
    }
    <g class="sign" transform="translate({pin.x} {pin.y})">
      <circle r="11"/>
      if certain is some(feel) {
        <path class.upright={area.is_length and feel != :right} d={shapes.sign(feel)}/>
      } else {
        <text y="5">"?"</text>
      }
    </g>
  </g>
}

view Label(area: Area, outlook: Outlook?) {
  pin = shapes.pin(area)
  side = if pin.is_on_left { -1 } else { 1 }

  <path class="leader" d="M{pin.x} {pin.y}H{side * 104}"/>
  <g class="label" class.on-left={pin.is_on_left} transform="translate({side * 110} {pin.y})">
    <text class="part" y="-5">{words.capitalized(words.part(area))}</text>
    <text class="feel" y="13">{words.forecast(area, outlook)}</text>
  </g>
}
