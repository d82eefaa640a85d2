// The drawings of the clothes, and of the figure that wears them.
import ../body { Area }
import ../catalog { Style }
import ../fit { Feel }
import ./shapes

// The halves overlap a little, or a hairline would show between them.
pub view Mirrored(children: view()) {
  <g transform="translate(-0.5 0)">children()</g>
  <g transform="translate(0.5 0) scale(-1 1)">children()</g>
}

view Cloth(style: Style) {
  <Mirrored>
    <path class="cloth" d={shapes.outline(style)} fill={shapes.cloth_color(style)}/>
    <path class="seams" d={shapes.seams(style)}/>
  </Mirrored>
}

pub view Thumbnail(of: Style) {
  <svg class="thumbnail" viewBox={shapes.frame(of)} aria-hidden="true"><Cloth style={of}/></svg>
}

pub view Mannequin(wearing: Style) {
  <g class="mannequin">
    <Mirrored><path d={shapes.body_outline}/></Mirrored>
    <circle cx="0" cy="13" r="10" class="hair"/>
    <ellipse cx="0" cy="44" rx="20" ry="26"/>
    <path class="hair" d="M-21 46Q-25 16 0 16Q25 16 21 46Q14 36 5 27Q-6 39 -21 46Z"/>
  </g>
  <Cloth style={wearing}/>
}

// The figure, with the area that a question is about picked out.
pub view Spotlight(wearing: Style, area: Area, feel: Feel?) {
  <svg viewBox="-108 0 216 552" aria-hidden="true">
    <Mannequin wearing={wearing}/>
    <path class="halo" d={shapes.band(area)}/>
    <path class="band" data-feel={feel?.name} d={shapes.band(area)}/>
  </svg>
}
