// A weight in milligrams. The limit is ten kilograms, which no one ingredient comes near.
pub type Weight = Int where 1 <= it <= 10_000_000

// `thickness` is in millimeters, and all food weighs a milligram for each cubic millimeter.
pub table Food | thickness: Int {
  roti         | 4
  egg          | 5
  leek         | 3
  carrot       | 4
  onion        | 4
  cabbage      | 2
  tomato       | 5
  chili        | 3
  chicken      | 7
}

// In square millimeters. Anything smaller would slip out from under a blade.
const crumb_area = 70

// No cut leaves a piece that's lighter than this.
pub fn Food.crumb_weight(self) -> Weight { @thickness * crumb_area }
