// How one part of a new garment will feel, as far as a range can tell.
import ./fit { Bands, Feel }
import ./range { Range }

pub data Outlook { tightest: Feel, loosest: Feel }

pub fn outlook(bands: Bands, range: Range) -> Outlook {
  require not range.is_empty()

  // It's never surer than the range allows,
  claim every body: Int {
    if range.has(body) {
      Int(result.tightest) <= Int(bands.feel(body)) <= Int(result.loosest)
    }
  }

  // and never vaguer.
  claim any body: Int { range.has(body) and bands.feel(body) == result.tightest }
  claim any body: Int { range.has(body) and bands.feel(body) == result.loosest }

  Outlook { tightest: bands.feel(range.up_to), loosest: bands.feel(range.above + 1) }
}

pub fn Outlook.certain_feel(self) -> Feel? {
  if @tightest == @loosest { @tightest } else { none }
}

// Whether it could have any feel at all. A wide range can leave that open, as well as no range.
pub fn Outlook.is_unknown(self) -> Bool { @tightest == :too_tight and @loosest == :too_loose }

pub fn Outlook.if_known(self) -> Outlook? {
  if @is_unknown() { none } else { self }
}
