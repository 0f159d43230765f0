// Finds the relations that hold in every row of one sample.
import ./elimination { Tableau }
import ./equation
import ./formula { Term }
import ./modular { Residue }
import ./relation { Relation, Weighted }
import ./sample { Sample }

pub fn relations_in(sample: Sample, max_terms: Int) -> List<Relation> {
  strips = sample.columns.filter(strip => strip.variety() >= 2)
  var terms: List<Term> = [:constant]
  var columns: List<List<Residue>> = [List.filled(sample.rows.size, Residue(1))]
  for strip in strips {
    terms.push(:column(strip.column))
    columns.push(strip.residues)
  }

  tableau = Tableau(columns)

  var relations = List<Relation>()
  for at in 0..terms.size {
    weights = tableau.dependency(at) else continue
    relations.push(Relation(weighted(terms, weights)))
  }

  relations.filter(relation => is_formula(relation, max_terms))
}

fn weighted(terms: [Term], weights: [Residue]) -> List<Weighted> {
  List.filled_by(terms.size, at => Weighted { term: terms[at], weight: weights[at] })
}

// A relation is worth proposing if it's short, and gives one column in terms of others.
pub fn is_formula(relation: Relation, max_terms: Int) -> Bool {
  relation.parts.size - 1 <= max_terms
    and relation.columns().size >= 2
    and not equation.possible_targets(relation.terms()).is_empty()
}
