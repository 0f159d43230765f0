// A formula as the search sees it, with residues for weights.
import ./formula { Term }
import ./modular { Residue }

// The weights are for the numbers as written, so a plain sum has only 1 and -1.
pub data Weighted { term: Term, weight: Residue }

// Says that the weighted terms add up to zero. The terms are in order and the first weight is 1,
// so two Relations are equal if they say the same thing.
pub type Relation { pub readonly parts: List<Weighted> }

pub Relation is Equal

// Takes parts with different terms, of which at least one has a weight.
pub fn Relation.new(parts: [Weighted]) -> Relation {
  sorted = parts.filter(part => part.weight != 0).sorted_by(part => part.term.order())
  scale = modular.inverse(sorted[0].weight)
  Relation {
    parts: sorted.map(part => Weighted { ..part, weight: modular.multiply(part.weight, scale) }),
  }
}

pub fn Relation.terms(self) -> List<Term> { @parts.map(part => part.term) }
