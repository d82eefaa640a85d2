// The made-up shop: three brands that size their clothes differently, and twelve styles.
import json { Json }
import ./body { Area }
import ./fit { Bands, Cut }

pub table LabelSize | title: Str {
  xs                | "XS"
  s                 | "S"
  m                 | "M"
  l                 | "L"
  xl                | "XL"
  xxl               | "2XL"
  xxxl              | "3XL"
}

// `steps` is how much longer than a Regular it is.
pub table Length | title: Str | steps: Int {
  petite         | "Petite"   | -1
  regular        | "Regular"  | 0
  tall           | "Tall"     | 1
}

// A brand's clothes are some thirds of a size wider than the standard, and some millimeters longer.
pub table Brand | title: Str      | thirds_wider: Int | longer: Int | habit: Str {
  alder         | "Alder & Finch" | 0                 | 0           | "runs true to size"
  kumo          | "Kumo"          | -2                | -20         | "runs small and short"
  norrland      | "Norrland"      | 1                 | 25          | "runs large and long"
}

pub table Style | title: Str        | brand: Brand | blurb: Str {
  oxford        | "Oxford shirt"    | :alder       | "Crisp cotton with no stretch, cut straight."
  tee           | "Everyday tee"    | :kumo        | "Soft jersey that skims the body and gives a little."
  turtleneck    | "Rib turtleneck"  | :kumo        | "A very stretchy rib that's meant to cling."
  sweater       | "Slouchy sweater" | :norrland    | "Chunky wool that's oversized on purpose."
  blazer        | "Tailored blazer" | :alder       | "Lined wool with firm shoulders and no give."
  coat          | "Trench coat"     | :norrland    | "Stiff gabardine, with room for a layer under it."
  dress         | "Tea dress"       | :kumo        | "Woven viscose, fitted above and flared below."
  boiler_suit   | "Boiler suit"     | :alder       | "Sturdy twill that has to fit everywhere at once."
  jeans         | "Skinny jeans"    | :kumo        | "Stretch denim that's meant to hug."
  chinos        | "Straight chinos" | :alder       | "Cotton twill with a trace of stretch."
  trousers      | "Wide trousers"   | :norrland    | "Linen, close at the waist and wide in the leg."
  skirt         | "Pencil skirt"    | :norrland    | "Firm ponte, close from waist to hip."
}

// One that was saved with no length is a Regular.
pub data Garment { style: Style, size: LabelSize, length: Length = :regular }
  where length == :regular or style.has_lengths()

pub Garment is Json

pub fn Garment.label(self) -> Text {
  if @length == :regular { @size.title } else { "{@size.title} {@length.title}" }
}

pub fn Garment.title(self) -> Text { "{@style.title} in {@label()}" }

// A key that sorts garments into the catalog's order.
pub fn Garment.place(self) -> (Int, Int, Int) { (Int(@style), Int(@size), Int(@length)) }

// The body that a standard M is made for, and how much each size adds to it.
table standard(area: Area) -> (Int, Int) {
  :shoulders => (390, 15)
  :chest     => (920, 60)
  :waist     => (760, 60)
  :hips      => (1000, 60)
  :thigh     => (570, 30)
  :arm       => (590, 10)
  :leg       => (780, 10)
}

// How much a Tall adds to that body, and a Petite takes off it.
table length_step(area: Area) -> Int {
  :arm => 30
  :leg => 40
  else => 0
}

// The room that a style is meant to leave. It's none where the style doesn't touch the body.
table ease(style: Style, area: Area) -> Int? {
  :oxford                 | :shoulders                     => 30
  :oxford                 | :chest                         => 80
  :oxford                 | :waist                         => 140
  :tee                    | :shoulders                     => 10
  :tee                    | :chest                         => 40
  :tee                    | :waist                         => 100
  :turtleneck             | :shoulders                     => -10
  :turtleneck             | :chest                         => -40
  :turtleneck             | :waist                         => 0
  :sweater                | :shoulders                     => 70
  :sweater                | :chest                         => 200
  :blazer                 | :shoulders                     => 20
  :blazer                 | :chest or :waist               => 70
  :coat                   | :shoulders                     => 40
  :coat                   | :chest or :hips                => 140
  :dress                  | :shoulders                     => 20
  :dress                  | :chest                         => 50
  :dress                  | :waist                         => 40
  :dress                  | :hips                          => 180
  :boiler_suit            | :shoulders                     => 30
  :boiler_suit            | :chest or :waist               => 80
  :boiler_suit            | :hips or :thigh                => 50
  :jeans                  | :waist                         => 0
  :jeans                  | :hips or :thigh                => -20
  :chinos                 | :waist                         => 20
  :chinos                 | :hips or :thigh                => 40
  :trousers               | :waist                         => 30
  :trousers               | :hips                          => 100
  :trousers               | :thigh                         => 160
  :skirt                  | :waist                         => 10
  :skirt                  | :hips                          => 20
  :oxford or :turtleneck or :blazer or :boiler_suit | :arm => 10
  :sweater or :coat       | :arm                           => 30
  :jeans                  | :leg                           => -30
  :chinos or :boiler_suit | :leg                           => 0
  :trousers               | :leg                           => 20
  _                       | _                              => none
}

// How many percent a style's cloth gives. Seams and waistbands give less than the rest.
table stretch(style: Style, area: Area) -> Int {
  :tee or :turtleneck     | :shoulders => 10
  :tee                    | _          => 12
  :turtleneck             | _          => 22
  :sweater or :skirt      | _          => 5
  :jeans                  | :waist     => 6
  :jeans                  | _          => 12
  :chinos or :boiler_suit | _          => 2
  _                       | _          => 0
}

pub fn Style.covers(self, area: Area) -> Bool { ease(self, area) is not none }

pub fn Style.areas(self) -> List<Area> {
  claim every area: Area { result.has(area) == @covers(area) }

  Area.all.filter(area => @covers(area))
}

pub fn Style.is_knitted(self) -> Bool { self is :turtleneck | :sweater }

pub fn Style.has_lengths(self) -> Bool { @covers(:arm) or @covers(:leg) }

pub fn Style.lengths(self) -> List<Length> {
  claim every length: Length { result.has(length) == (length == :regular or @has_lengths()) }

  Length.all.filter(length => length == :regular or @has_lengths())
}

fn Garment.intended_body(self, area: Area) -> Int {
  (medium, step) = standard(area)
  brand = @style.brand
  habit = if area.is_length { brand.longer } else { brand.thirds_wider * step / 3 }
  medium + step * (Int(@size) - Int(LabelSize.m)) + habit + @length.steps * length_step(area)
}

pub fn Garment.cut(self, area: Area) -> Cut {
  require @style.covers(area)
  claim result.measure % 5 == 0 and result.ease % 5 == 0
  claim never panics

  room = ease(@style, area) else panic("a style has ease wherever it covers the body")
  Cut { measure: @intended_body(area) + room, ease: room, stretch: stretch(@style, area) }
}

pub fn Garment.bands(self, area: Area) -> Bands {
  require @style.covers(area)

  // Feels only change at half centimeters, so ranges that overlap share more than one measurement.
  claim result.too_loose % 5 == 0 and result.loose % 5 == 0
  claim result.right % 5 == 0 and result.snug % 5 == 0

  @cut(area).bands(area)
}

// On any body, a smaller size is never looser than a larger one of the same style and length.
pub proof fn smaller_is_never_looser(smaller: Garment, larger: Garment, area: Area) {
  require smaller.style == larger.style and smaller.length == larger.length
  require Int(smaller.size) <= Int(larger.size)
  require larger.style.covers(area)
  claim every body: Int {
    Int(smaller.bands(area).feel(body)) <= Int(larger.bands(area).feel(body))
  }
}

// Around the body, a size is cut the same in every length.
pub proof fn lengths_are_alike_around(one: Garment, other: Garment, area: Area) {
  require one.style == other.style and one.size == other.size
  require one.style.covers(area) and not area.is_length
  claim one.cut(area) == other.cut(area)
}
