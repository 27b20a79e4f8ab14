// The dishes, and how their ingredients are first laid out on the griddle.
import random { Rng }
import ../rules/batch { Batch }
import ../rules/body { Body }
import ../rules/food { Food }
import ../rules/outline { Outline }
import ../rules/piece { Piece }
import ../rules/plane { Vec, vec }
import ../rules/shapes { oval }

// Each dish has the same base, and two ingredients of its own.
pub table Dish | title: Str        | main: Food | side: Food {
  egg          | "Egg kottu"       | :egg       | :cabbage
  chicken      | "Chicken kottu"   | :chicken   | :tomato
  vegetable    | "Vegetable kottu" | :cabbage   | :tomato
  devilled     | "Devilled kottu"  | :chicken   | :chili
}

pub fn Dish.next(self) -> Dish { Dish.all[(Int(self) + 1) % Dish.all.size] }

table shape_of(food: Food) -> Outline {
  :roti    => oval(vec(52, 47), 6)
  :egg     => oval(vec(42, 36), 2)
  :leek    => oval(vec(58, 11), 8)
  :carrot  => oval(vec(48, 15), 2.6)
  :onion   => oval(vec(32, 32), 2)
  :cabbage => oval(vec(46, 33), 2.4)
  :tomato  => oval(vec(29, 29), 2)
  :chili   => oval(vec(40, 7), 1.7)
  :chicken => oval(vec(42, 28), 2.8)
}

pub fn whole(food: Food, at: Vec, heading: F64) -> Piece {
  Piece.raw(food, shape_of(food), Body { at, heading }) else panic("an ingredient is too small")
}

// Several of one ingredient, in a row that's centered on `at`.
data Portion { food: Food, count: Int, at: Vec, spacing: Vec }

fn Dish.portions(self) -> List<Portion> {
  [
    Portion { food: :egg, count: 2, at: vec(0, 0), spacing: vec(10, 76) },
    Portion { food: :roti, count: 3, at: vec(-155, 0), spacing: vec(52, 22) },
    Portion { food: :roti, count: 3, at: vec(155, 0), spacing: vec(-52, 22) },
    Portion { food: :leek, count: 4, at: vec(-170, -135), spacing: vec(10, 22) },
    Portion { food: :onion, count: 2, at: vec(0, -135), spacing: vec(54, 8) },
    Portion { food: :carrot, count: 3, at: vec(165, -135), spacing: vec(-12, 28) },
    Portion { food: @main, count: 2, at: vec(-160, 135), spacing: vec(76, 8) },
    Portion { food: :chili, count: 3, at: vec(0, 135), spacing: vec(5, 21) },
    Portion { food: @side, count: 2, at: vec(160, 135), spacing: vec(56, -10) },
  ]
}

pub fn Dish.lay_out(self, edit rng: Rng) -> Batch {
  claim result.poured == 0 and result.tasted == 0

  var batch = Batch()
  for portion in @portions() {
    for k in 0..portion.count {
      at = portion.at + portion.spacing * (F64(k) - F64(portion.count - 1) / 2.0)
      batch.add(whole(portion.food, at, (rng.float() - 0.5) * 0.45))
    }
  }

  batch
}
