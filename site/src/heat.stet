// How an answer feels, in a word and a color.

pub table Heat | word: Str  | hue: F64 | saturation: F64 | lightness: F64 {
  caught       | "Caught"   | 44.0     | 100.0           | 62.0
  scalding     | "Scalding" | 4.0      | 96.0            | 64.0
  hot          | "Hot"      | 20.0     | 98.0            | 64.0
  warm         | "Warm"     | 350.0    | 85.0            | 76.0
  mild         | "Mild"     | 318.0    | 62.0            | 75.0
  cool         | "Cool"     | 268.0    | 72.0            | 77.0
  cold         | "Cold"     | 230.0    | 92.0            | 77.0
  freezing     | "Freezing" | 222.0    | 100.0           | 91.0
}

pub table heat_of(steps: Int) -> Heat {
  0     => :caught
  1     => :scalding
  2     => :hot
  3     => :warm
  4     => :mild
  5..=6 => :cool
  7..=8 => :cold
  else  => :freezing
}
