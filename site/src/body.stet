// The parts of a body that the page asks about. A garment can be short or long along a length, and
// tight or loose everywhere else. `margin` is the least difference that a wearer notices there.
pub table Area | title: Str   | is_length: Bool | margin: Int {
  shoulders    | "Shoulders"  | false           | 15
  chest        | "Chest"      | false           | 25
  waist        | "Waist"      | false           | 25
  hips         | "Hips"       | false           | 25
  thigh        | "Thigh"      | false           | 20
  arm          | "Arm"        | true            | 15
  leg          | "Inside leg" | true            | 20
}
