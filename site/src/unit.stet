// The unit that a survey's distances are in. Choosing one relabels the numbers, and converts none.
// Bends are measured over `standard_length`, as drillers quote them.
pub table Unit | symbol: Str | label: Str | standard_length: Int {
  metres       | "m"         | "Metres"   | 30
  feet         | "ft"        | "Feet"     | 100
}
