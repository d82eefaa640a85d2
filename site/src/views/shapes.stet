// The drawings' SVG paths. Each is the right half of a figure that stands on x = 0 and is 550 tall.
import ../body { Area }
import ../catalog { Style }
import ../fit { Feel }

pub const body_outline = "M0 60H9V80Q12 91 44 98Q56 101 59 118L76 200L93 282Q104 296 99 314"
  + "Q92 320 86 306L82 286L58 207L43 146Q46 165 39 185Q33 205 34 215Q37 235 47 256Q53 280 49 320"
  + "L39 402Q42 440 36 470L29 522Q42 542 36 546H14Q12 535 15 522Q8 450 12 404L3 300H0"

const long_sleeve = "47 96Q60 99 63 117L81 199L97 276L78 282L55 210L46 164"

pub fn outline(style: Style) -> Text {
  match style {
    :oxford => "M0 104L11 82Q18 90 {long_sleeve}Q42 205 44 225L52 262Q30 281 0 280"
    :tee => "M0 106Q15 105 18 89L47 96Q60 99 63 117L73 158L49 167L46 156Q40 205 42 222L51 258Q25 264 0 264"
    :turtleneck =>
      "M0 73Q8 73 12 70L13 86Q22 92 46 97Q58 100 61 118L78 200L94 278L80 283L56 208L45 158"
        + "Q44 175 40 187Q35 205 36 215Q38 232 46 250Q24 256 0 256"
    :sweater =>
      "M0 102Q14 101 17 86L50 95Q64 100 68 120L88 200Q101 250 97 268L100 286L80 292L75 275"
        + "Q62 250 54 200Q58 240 52 258V272Q26 277 0 277"
    :blazer => "M0 190L13 84Q22 91 52 94Q62 96 64 117L81 199L96 272L77 278L55 210L47 164"
      + "Q38 200 39 215Q50 250 55 284Q24 294 11 287Q2 270 0 236"
    :coat => "M0 135L13 80Q20 89 {long_sleeve}L41 214Q60 270 67 412Q30 421 0 420"
    :dress =>
      "M0 132L19 89L47 96Q61 99 65 117L73 146L48 158L45 148Q47 168 41 186L36 210Q62 280 80 408"
        + "Q62 424 42 418Q20 429 0 422"
    :boiler_suit =>
      "M0 114L11 82Q18 90 {long_sleeve}L39 212Q57 256 54 310L45 404L39 516H7L6 404L1 306H0"
    :jeans => "M0 222Q20 222 36 218Q40 237 49 256Q55 280 51 320L41 402Q44 440 38 470L32 508H12Q7 450 10 404L2 302H0"
    :chinos => "M0 220Q20 220 37 216Q57 262 53 315L44 404L39 518H8L7 404L1 306H0"
    :trousers => "M0 210Q20 210 36 206Q55 250 57 300L66 530H4L1 312H0"
    :skirt => "M0 210Q20 210 35 206Q39 235 49 255Q56 282 52 322L43 398Q20 402 0 402"
  }
}

pub fn seams(style: Style) -> Text {
  match style {
    :oxford => "M0 104L15 111L21 89M3 108V280M94 262L74 269M47 96Q43 130 46 164"
    :tee => "M0 111Q19 110 23 90M47 96Q43 130 46 156M71 152L48 161"
    :turtleneck =>
      "M0 90Q8 90 13 86M6 96V255M18 96Q22 150 15 212L18 254M31 100Q37 150 26 212L32 253"
    :sweater => "M0 109Q19 108 23 88M0 263Q26 263 52 258M97 268L75 275M68 122Q54 150 54 200"
      + "M0 120l14 17l-14 17l14 17l-14 17l14 17l-14 17l14 17l-14 17M24 116V260"
    :blazer =>
      "M0 190L33 124L23 117L29 109L20 89M52 94Q45 130 47 164M18 244L44 241V249L18 252ZM0 190V236"
    :coat => "M0 150L34 116L24 108L30 100L20 87M0 206H42M0 220H42M1 220V420M16 165h2M16 188h2M16 245h2M34 256L44 288M93 258L73 265"
    :dress => "M0 204Q20 204 37 202M0 213Q20 213 36 210M14 222Q20 320 22 400M28 222Q46 320 54 398M47 96Q43 125 45 148"
    :boiler_suit => "M0 114L18 114L22 90M1 114V300M0 206H40M0 219H41M13 132H35V156H13ZM28 228Q32 252 50 256M7 504H40M94 262L74 269"
    :jeans => "M0 231Q20 231 39 227M20 231Q24 250 45 249M1 231V296"
    :chinos => "M0 229Q20 229 40 225M32 227L49 262M1 229V298M27 300L23 506M8 506H39"
    :trousers => "M0 222Q20 222 40 218M1 222V300M20 222L34 528M30 221L37 270"
    :skirt => "M0 220Q20 220 37 216M19 220L23 256M0 352V402"
  }
}

// The cloth is pale, so that the marks on it stand out.
pub table cloth_color(style: Style) -> Literal {
  :oxford      => "#c9dcee"
  :tee         => "#fbf7ee"
  :turtleneck  => "#d9b8c4"
  :sweater     => "#e9d6a8"
  :blazer      => "#a9b1c4"
  :coat        => "#d6bf9c"
  :dress       => "#eebfb0"
  :boiler_suit => "#bcc7b0"
  :jeans       => "#9db4d0"
  :chinos      => "#dccdaa"
  :trousers    => "#c5d6cf"
  :skirt       => "#bfb0cc"
}

// The part of the figure that a picture of the garment alone shows.
pub table frame(style: Style) -> Literal {
  :oxford or :tee or :turtleneck or :sweater or :blazer => "-110 62 220 240"
  :coat or :dress                => "-110 72 220 360"
  :boiler_suit                   => "-110 72 220 452"
  :jeans or :chinos or :trousers => "-110 198 220 340"
  :skirt                         => "-110 184 220 240"
}

// The line along which an area is marked. Unlike the other paths, these are whole.
pub table band(area: Area) -> Literal {
  :shoulders => "M-54 111Q0 101 54 111"
  :chest     => "M-42 154Q0 162 42 154"
  :waist     => "M-35 211Q0 217 35 211"
  :hips      => "M-48 266Q0 274 48 266"
  :thigh     => "M-46 336L-10 338M46 336L10 338"
  :arm       => "M70 212L87 274"
  :leg       => "M-25 440L-23 508"
}

// Where an area's sign goes on its band, and which side of the figure its label is on.
pub data Pin { x: Int, y: Int, is_on_left: Bool }

pub table pin(area: Area) -> Pin {
  :shoulders => Pin { x: 0, y: 106, is_on_left: true }
  :chest     => Pin { x: 0, y: 158, is_on_left: false }
  :waist     => Pin { x: 0, y: 214, is_on_left: true }
  :hips      => Pin { x: 0, y: 270, is_on_left: true }
  :thigh     => Pin { x: 28, y: 337, is_on_left: false }
  :arm       => Pin { x: 79, y: 244, is_on_left: false }
  :leg       => Pin { x: -24, y: 474, is_on_left: true }
}

// A sign for each feel, so that color isn't the only clue. Arrows press in or fall away.
pub table sign(feel: Feel) -> Literal {
  :too_tight           => "M-4-4L4 4M4-4L-4 4"
  :snug                => "M-7-3L-4 0L-7 3M0-5V5M7-3L4 0L7 3"
  :right               => "M-5 0L-1 4L5-4"
  :loose or :too_loose => "M-2-4L-6 0L-2 4M2-4L6 0L2 4"
}
