// Where things go on the drawing of a tape.
import ./body { Area }
import ./range { Range }
import ./units { Unit }

// The stretch of tape that's drawn for each area.
table ends(area: Area) -> (Int, Int) {
  :shoulders => (280, 570)
  :chest     => (600, 1500)
  :waist     => (480, 1300)
  :hips      => (700, 1500)
  :thigh     => (370, 930)
  :arm       => (460, 750)
  :leg       => (620, 960)
}

// How far along the tape a length is, in percent. A range's open end is at the end of the tape.
fn position(area: Area, length: F64) -> F64 {
  (start, end) = ends(area)
  ((length - F64(start)) * 100.0 / F64(end - start)).clamp(0.0, 100.0)
}

pub data Span { left: F64, width: F64 }

pub fn span(area: Area, range: Range) -> Span {
  left = position(area, F64(range.above))
  Span { left, width: position(area, F64(range.up_to)) - left }
}

pub data Tick { key number: Int, left: F64 }

pub fn ticks(area: Area, unit: Unit) -> List<Tick> {
  (start, end) = ends(area)
  fine_step = if unit == :inches { 2 } else { 5 }
  step = if end - start > 400 { 2 * fine_step } else { fine_step }
  var found = List<Tick>()
  for count in 1..=end * 1000 / unit.micrometers / step {
    number = count * step
    left = position(area, F64(number * unit.micrometers) / 1000.0)

    // A number at the very end would be cut off.
    if 3.0 < left < 97.0 { found.push(Tick { number, left }) }
  }

  found
}
