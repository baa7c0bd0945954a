// Finds where many needs span one place. Each of them can double the size of the search.
import ./notice { Dependency, PhraseId }

// A search is never cut short for a crowd of this size. README.md gives all these limits.
pub const harmless_size = 6

// The largest crowd that a search can afford in an ordinary notice, with up to about 1 GB.
const affordable_size = 16

// Returns how large the search may grow. One that's unlikely to finish is given up within a second.
pub fn max_search_size(crowd: [Dependency]) -> Int? {
  if crowd.size <= harmless_size { return none }
  if crowd.size <= affordable_size { 6_000_000 } else { 1_000_000 }
}

// Returns the largest crowd that's met on the way through the notice, or the first that's too large
// to afford. A crowd is some needs that span one place and have no phrase in common.
pub fn largest_crowd(dependencies: [Dependency]) -> List<Dependency> {
  var crowd = List<Dependency>(), largest = List<Dependency>()

  // Of a phrase's needs the longest is taken, so that it stands for the others until they end.
  for need in dependencies.sorted_by(each => (start_of(each), -end_of(each))) {
    if start_of(need) == end_of(need) { continue }

    crowd.retain(each => end_of(each) > start_of(need))
    if crowd.any(each => start_of(each) == start_of(need) or end_of(each) == end_of(need)) {
      continue
    }

    crowd.push(need)
    if crowd.size > largest.size { largest = crowd }
    if largest.size > affordable_size { break }
  }

  largest
}

fn start_of(need: Dependency) -> PhraseId { min(need.phrase, need.needs) }

fn end_of(need: Dependency) -> PhraseId { max(need.phrase, need.needs) }
