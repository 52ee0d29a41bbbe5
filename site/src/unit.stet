// The unit that a survey's distances are in. Choosing one relabels the numbers, and converts none.
// Bends are measured over `standard_length`, as drillers quote them. A first row that's further
// along than `longest_guess` needs a tie-in.
pub table Unit | symbol: Str | label: Str | standard_length: Int | longest_guess: Int {
  metres       | "m"         | "Metres"   | 30                   | 100
  feet         | "ft"        | "Feet"     | 100                  | 300
}

pub fn Unit.other(self) -> Unit {
  if self == :metres { :feet } else { :metres }
}

// What a length is multiplied by to put it in another unit. This is the international foot.
pub table Unit.scale_to(self, wanted: Unit) -> F64 {
  :feet   | :metres => 0.3048
  :metres | :feet   => 1.0 / 0.3048
  _       | _       => 1.0
}
