// How an answer feels, in a word and a color.
import colors { Color, rgb }

// The chart, the lists and the pond all take their colors from here. `edge` outlines a lily pad.
pub table Heat | word: Str  | color: Color       | edge: Color {
  caught       | "Caught"   | rgb(255, 203, 61)  | rgb(245, 180, 0)
  scalding     | "Scalding" | rgb(251, 87, 75)   | rgb(250, 21, 5)
  hot          | "Hot"      | rgb(253, 133, 73)  | rgb(252, 86, 3)
  warm         | "Warm"     | rgb(246, 142, 159) | rgb(240, 76, 103)
  mild         | "Mild"     | rgb(231, 152, 207) | rgb(217, 94, 180)
  cool         | "Cool"     | rgb(194, 154, 239) | rgb(156, 93, 229)
  cold         | "Cold"     | rgb(142, 160, 250) | rgb(74, 103, 247)
  freezing     | "Freezing" | rgb(209, 223, 255) | rgb(138, 173, 255)
}

pub table heat_of(steps: Int) -> Heat {
  0     => :caught
  1     => :scalding
  2     => :hot
  3     => :warm
  4     => :mild
  5..=6 => :cool
  7..=8 => :cold
  else  => :freezing
}
