// The unit that a survey's distances are in. Choosing one relabels the numbers, and converts none.
// Bends are measured over `standard_length`, as drillers quote them. A first row that's further
// along than `longest_guess` needs a tie-in.
pub table Unit | symbol: Str | label: Str | standard_length: Int | longest_guess: Int {
  metres       | "m"         | "Metres"   | 30                   | 100
  feet         | "ft"        | "Feet"     | 100                  | 300
}
