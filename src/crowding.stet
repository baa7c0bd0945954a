// Finds where many needs span one place. Each of them can double the size of the search.
import ./notice { Dependency, PhraseId }

// A search is never cut short for a crowd of this size. README.md gives all these limits.
const harmless_size = 6

// The largest crowd that a search can afford in an ordinary notice, with up to about 1 GB.
const affordable_size = 16

// Each need is on a phrase that's at most 6 away, or else they all share one phrase.
pub spec fn are_cheap(dependencies: [Dependency]) -> Bool {
  (every need in dependencies { -6 <= need.phrase - need.needs <= 6 }) or any hub: PhraseId {
    every need in dependencies { need.phrase == hub or need.needs == hub }
  }
}

spec fn is_crowd(crowd: [Dependency], dependencies: [Dependency]) -> Bool {
  (every need in crowd { dependencies.has(need) })
    and crowd.all_distinct(need => start_of(need))
    and crowd.all_distinct(need => end_of(need))
    and every a in crowd {
      every b in crowd { start_of(a) < end_of(b) }
    }
}

proof fn cheap_needs_make_no_crowd(crowd: [Dependency], dependencies: [Dependency]) {
  require is_crowd(crowd, dependencies) and are_cheap(dependencies)
  claim crowd.size <= harmless_size

  if crowd.min_by(need => start_of(need)) is some(first) {
    prove crowd.size < 2 or start_of(crowd[0]) != start_of(crowd[1])
    pigeonhole_in_range(crowd, need => start_of(need), start_of(first), end_of(first))
  }
}

// Returns how large the search may grow. One that's unlikely to finish is given up within a second.
pub fn max_search_size(crowd: [Dependency]) -> Int? {
  if crowd.size <= harmless_size { return none }
  if crowd.size <= affordable_size { 6_000_000 } else { 1_000_000 }
}

// Returns the largest crowd that's met on the way through the notice, or the first that's too large
// to afford. A crowd is some needs that span one place and have no phrase in common.
pub fn largest_crowd(dependencies: [Dependency]) -> List<Dependency> {
  claim is_crowd(result, dependencies)
  claim if are_cheap(dependencies) { result.size <= harmless_size }

  var crowd = List<Dependency>(), largest = List<Dependency>()

  // Of a phrase's needs the longest is taken, so that it stands for the others until they end.
  in_order = dependencies.sorted_by(need => (start_of(need), -end_of(need)))
  for at, need in in_order {
    invariant is_crowd(crowd, dependencies) and is_crowd(largest, dependencies)
    invariant every open in crowd {
      every later in in_order[at..] { start_of(open) <= start_of(later) }
    }

    if start_of(need) == end_of(need) { continue }

    crowd.retain(each => end_of(each) > start_of(need))
    if crowd.any(each => start_of(each) == start_of(need) or end_of(each) == end_of(need)) {
      continue
    }

    crowd.push(need)
    if crowd.size > largest.size { largest = crowd }
    if largest.size > affordable_size { break }
  }

  proof if are_cheap(dependencies) { cheap_needs_make_no_crowd(largest, dependencies) }
  largest
}

fn start_of(need: Dependency) -> PhraseId { min(need.phrase, need.needs) }

fn end_of(need: Dependency) -> PhraseId { max(need.phrase, need.needs) }
