// What a customer asks for.
import json { Json }
import ./tomato { Ripeness, Tomato, total_weight }

pub type Ounces = Int where it >= 1

pub data Order { weight: Ounces, ripeness: Ripeness }
Order is Json

// The bag weighs just what was ordered, and every tomato in it has the ripeness that was ordered.
pub fn Order.is_filled_by(self, bag: [Tomato]) -> Bool {
  claim result
    == (bag.sum(tomato => tomato.weight) == @weight
      and every tomato in bag { tomato.ripeness == @ripeness })

  total_weight(bag) == @weight and bag.all(tomato => tomato.ripeness == @ripeness)
}
