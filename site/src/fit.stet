// How one part of one garment feels on a body of any size, and the way back from feel to size.
import ./body { Area }
import ./range { Range, anything, beyond_anyone }

// How a garment feels, from smallest to largest. Along a length, tight means short and loose long.
pub type Feel = too_tight | snug | right | loose | too_loose

// One part of a garment. `ease` is the room that its maker meant to leave, which is negative if
// it's meant to cling. `stretch` is how many percent the cloth gives before it pulls.
pub data Cut {
  measure: Int where 250 <= it <= 2000,
  ease: Int where -100 <= it <= 300,
  stretch: Int where 0 <= it <= 50,
}
  // It's made for a real body, and if it clings, it stretches well past that body.
  where measure - ease >= 250 and ease * 100 + measure * stretch >= 1000

// The largest body on which a cut has each feel. It's too tight on any that's larger than `snug`.
pub data Bands { too_loose: Int, loose: Int, right: Int, snug: Int }
  where 0 < too_loose < loose < right < snug < beyond_anyone

// Nobody can feel a millimeter, so the bands are kept to half centimeters.
fn round_down(length: Int) -> Int { length.floor_div(5) * 5 }

pub fn Cut.intended_body(self) -> Int { @measure - @ease }

pub fn Cut.bands(self, area: Area) -> Bands {
  // A garment is too tight on a body that's bigger than its cloth can stretch,
  claim area.is_length or result.snug * 100 <= @measure * (100 + @stretch)

  // but not on one that leaves it half a centimeter to spare,
  claim area.is_length or (result.snug + 5) * 100 > @measure * (100 + @stretch)

  // and is just right on the body that it was made for.
  claim result.feel(@intended_body()) == :right
  claim never panics

  if area.is_length { @bands_along(area.margin) } else { @bands_around(area.margin) }
}

fn Cut.bands_along(self, margin: Int) -> Bands {
  intended = @intended_body()
  Bands {
    too_loose: intended - 3 * margin,
    loose: intended - margin,
    right: intended + margin,
    snug: intended + 3 * margin,
  }
}

// A garment turns snug once the body has used half of its room and stretch.
fn Cut.bands_around(self, margin: Int) -> Bands {
  intended = @intended_body()
  stretched = @measure + round_down(@measure * @stretch / 100)

  // One that's meant to cling can't hang loose until it's bigger than the body.
  loose = min(intended, @measure) - margin
  Bands {
    too_loose: loose - 2 * margin,
    loose,
    right: intended + round_down((stretched - intended) / 2),
    snug: stretched,
  }
}

pub fn Bands.feel(self, body: Int) -> Feel {
  if body <= @too_loose { return :too_loose }
  if body <= @loose { return :loose }
  if body <= @right { return :right }
  if body <= @snug { :snug } else { :too_tight }
}

pub fn Bands.bodies_that_feel(self, feel: Feel) -> Range {
  claim every body: Int {
    result.has(body) == (anything.has(body) and @feel(body) == feel)
  }

  claim not result.is_empty()

  match feel {
    :too_loose => Range { above: 0, up_to: @too_loose }
    :loose => Range { above: @too_loose, up_to: @loose }
    :right => Range { above: @loose, up_to: @right }
    :snug => Range { above: @right, up_to: @snug }
    :too_tight => Range { above: @snug, up_to: beyond_anyone }
  }
}
