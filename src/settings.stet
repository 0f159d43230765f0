// What the user can choose about the search.
import ./tolerance { Tolerance }

pub type Count = Int where it >= 1
pub type Effort = Int where 1 <= it <= 1000

pub data Settings {
  tolerance: Tolerance = Tolerance {},
  max_terms: Count = 8,  // On the right side of a formula.
  effort: Effort = 1,
}
