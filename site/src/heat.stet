// How an answer feels, in a word and a color.

// The chart, the lists and the pond all take their colors from here. A pad on the pond has an edge,
// which is its color with 14% less lightness.
pub table Heat | word: Str  | color: Literal      | edge: Literal {
  caught       | "Caught"   | "hsl(44 100% 62%)"  | "hsl(44 100% 48%)"
  scalding     | "Scalding" | "hsl(4 96% 64%)"    | "hsl(4 96% 50%)"
  hot          | "Hot"      | "hsl(20 98% 64%)"   | "hsl(20 98% 50%)"
  warm         | "Warm"     | "hsl(350 85% 76%)"  | "hsl(350 85% 62%)"
  mild         | "Mild"     | "hsl(318 62% 75%)"  | "hsl(318 62% 61%)"
  cool         | "Cool"     | "hsl(268 72% 77%)"  | "hsl(268 72% 63%)"
  cold         | "Cold"     | "hsl(230 92% 77%)"  | "hsl(230 92% 63%)"
  freezing     | "Freezing" | "hsl(222 100% 91%)" | "hsl(222 100% 77%)"
}

pub table heat_of(steps: Int) -> Heat {
  0     => :caught
  1     => :scalding
  2     => :hot
  3     => :warm
  4     => :mild
  5..=6 => :cool
  7..=8 => :cold
  else  => :freezing
}
