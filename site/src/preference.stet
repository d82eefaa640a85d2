// How she likes her clothes to fit.
import ./catalog { LabelSize }

// `steps` is how many sizes up from her usual one it asks for.
pub table Preference | title: Str    | steps: Int {
  close              | "Close"       | -1
  as_designed        | "As designed" | 0
  roomy              | "Roomy"       | 1
}

// She keeps her usual size if the one that she'd like isn't made, or isn't allowed.
pub fn Preference.pick(self, usual: LabelSize, allowed: [LabelSize]) -> LabelSize {
  claim result == usual or (allowed.has(result) and Int(result) == Int(usual) + @steps)
  claim every size in allowed {
    if Int(size) == Int(usual) + @steps { result == size }
  }

  allowed.first_where(size => Int(size) == Int(usual) + @steps) else usual
}
