// Proposes relations, by elimination on many random samples.
//
// A sample only reveals a formula if it has all of the formula's columns and none of the rows that
// break it. Wide samples are likely to have the columns, and narrow ones to miss the breaking rows
// and the blanks, so the work is shared among a range of widths.
import parallel
import random
import ./fitting
import ./pool { Pool }
import ./relation { Relation }
import ./sample
import ./settings { Settings }

pub data Proposal {
  relation: Relation,
  sample: List<Size>,  // The rows that produced it.
  break_rate: F64,     // An estimate.
  blank_rate: F64 = 0.0,
}

// A key that sorts the simplest first, then the least broken, and then the furthest left. But a
// formula can't point out a row where it's blank, so it waits for each quarter of such rows.
pub fn Proposal.preference(self) -> (F64, Int, F64, List<Size>) {
  ((4.0 * @blank_rate).floor(), @relation.complexity(), @break_rate, @relation.columns())
}

// Samples of one width. The batches don't depend on the number of cores, so nor does the result.
data Batch { width: Int, samples: Int }

const batches_per_width = 4

// `share` is how much of a full search to do, from 0 to 1.
pub fn propose(pool: Pool, settings: Settings, share: F64 = 1.0) -> List<Proposal> {
  batches = plan(pool, F64(settings.effort), share)
  found = parallel.filled_by(batches.size, at => run(pool, settings, batches[at], seed: at))
  distinct(found.join([]))
}

// Keeps one proposal for each relation. The smallest sample leaves the most rows to confirm it.
pub fn distinct(proposals: [Proposal]) -> List<Proposal> {
  var seen = Set<Relation>()
  var kept = List<Proposal>()
  for proposal in proposals.sorted_by(each => each.sample.size) {
    if seen.add(proposal.relation) { kept.push(proposal) }
  }

  kept
}

// About how many multiplications a sample takes.
fn cost(width: Int) -> F64 { 2.0 * F64(width + 3).powi(3) + 10_000.0 }

fn plan(pool: Pool, effort: F64, share: F64) -> List<Batch> {
  columns = pool.columns.size

  // At any width, this much work puts three given columns in the same sample dozens of times.
  work = max(40.0 * cost(columns), 1e8) * share

  var batches = List<Batch>(), width = sample.widest(pool)
  while width >= 2 {
    // A narrow table has so few choices of columns that more samples would only repeat them.
    enough = F64(64 + 8 * columns) * (F64(columns) / F64(width)).powi(3)
    wanted = effort * min(work / cost(width), enough)
    samples = wanted.ceil().to_int() else panic("the work is finite")
    count = min(samples, batches_per_width)
    batches.grow_by(count, Batch { width, samples: samples.ceil_div(count) })
    width = min(width - 1, (2 * width + 2) / 3)
  }

  batches
}

fn run(pool: Pool, settings: Settings, batch: Batch, seed: Int) -> List<Proposal> {
  var rng = random.stream(1, seed), proposals = Map<Relation, Proposal>()
  for _ in 0..batch.samples {
    drawn = sample.draw(pool, batch.width, edit rng)
    for relation in fitting.relations_in(drawn, settings.max_terms, edit rng) {
      if proposals.get(relation) is some(earlier) and earlier.sample.size <= drawn.rows.size {
        continue
      }

      break_rate = pool.screen(relation, settings.tolerance) else continue
      blank_rate = pool.blank_rate(relation)
      proposals[relation] = Proposal { relation, sample: drawn.rows, break_rate, blank_rate }
    }
  }

  proposals.values()
}
