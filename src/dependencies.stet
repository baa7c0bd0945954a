// Tracks what the phrases that a draft has kept or left out mean for those still to come.
import ./notice { Dependency, PhraseId }
import ./version { Selection, meets_needs }

type Decision { phrase: PhraseId, appears: Bool }
Decision is Ordered

// The later decisions that each decision forces.
pub type Rules {
  forced_by: Map<Decision, List<Decision>>,
  pub readonly dependencies: ProofOnly<List<Dependency>>,
}
  claim is_index_of(@forced_by, @dependencies)

spec fn is_index_of(forced_by: Map<Decision, List<Decision>>, dependencies: [Dependency]) -> Bool {
  every first: Decision {
    every later: Decision {
      (forced_by.get(first) is some(forced) and forced.has(later))
        == forces(dependencies, first, later)
    }
  }
}

// Keeping a phrase keeps what it needs, and leaving one out leaves out what needs it.
spec fn forces(dependencies: [Dependency], first: Decision, later: Decision) -> Bool {
  first.phrase < later.phrase
    and first.appears == later.appears
    and if first.appears {
      dependencies.has(Dependency { phrase: first.phrase, needs: later.phrase })
    } else {
      dependencies.has(Dependency { phrase: later.phrase, needs: first.phrase })
    }
}

pub fn Rules.new(dependencies: [Dependency]) -> Rules {
  claim result.dependencies == dependencies

  var forced_by = Map<Decision, List<Decision>>()
  for at, dependency in dependencies {
    invariant is_index_of(forced_by, dependencies[..at])

    kept = Decision { phrase: dependency.phrase, appears: true }
    lost = Decision { phrase: dependency.needs, appears: false }
    if kept.phrase < lost.phrase {
      forced_by.get_or_insert(kept, []).push(lost.opposite())
    } else if lost.phrase < kept.phrase {
      forced_by.get_or_insert(lost, []).push(kept.opposite())
    }
  }

  Rules { forced_by, dependencies: proof_only(dependencies) }
}

fn Decision.opposite(self) -> Decision { Decision { ..self, appears: not @appears } }

// Phrases before `next` are decided, and are forgotten so that more drafts can be compared.
// `forced` is sorted for the same reason.
pub type Obligations { pub readonly next: PhraseId = 0, forced: List<Decision> = [] }

pub fn Obligations.new() -> Obligations { Obligations {} }

pub fn Obligations.count(self) -> Int { @forced.size }

// Nothing is owed but what the selection does anyway.
pub spec fn Obligations.allow(self, selection: Selection) -> Bool {
  every decision in @forced { selection.has(decision.phrase) == decision.appears }
}

// The selection has broken no dependency so far, and each one that it could still break is owed.
pub spec fn Obligations.enforce(self, rules: Rules, selection: Selection) -> Bool {
  every dependency in rules.dependencies {
    is_kept = dependency.phrase < @next and selection.has(dependency.phrase)
    is_lost = dependency.needs < @next and not selection.has(dependency.needs)
    not (is_kept and is_lost)
      and (if is_kept and dependency.needs >= @next {
        @forced.has(Decision { phrase: dependency.needs, appears: true })
      })
      and (if is_lost and dependency.phrase >= @next {
        @forced.has(Decision { phrase: dependency.phrase, appears: false })
      })
  }
}

// After decisions that agree with a selection, a broken dependency isn't missed, and a selection
// that meets them all isn't refused.
pub spec fn judges_fairly(
  rules: Rules,
  selection: Selection,
  was: Obligations,
  now: Obligations,
  is_accepted: Bool,
) -> Bool {
  (if was.enforce(rules, selection) and is_accepted { now.enforce(rules, selection) })
    and if was.allow(selection) and meets_needs(rules.dependencies, selection) {
      is_accepted and now.allow(selection)
    }
}

pub spec fn leaves_out(selection: Selection, first: Int, end: Int) -> Bool {
  every id, _ in selection { not (first <= id < end) }
}

// Keeps a phrase, and leaves out the undecided ones before it, which are in wordings that weren't
// chosen. Returns false if that breaks a dependency.
pub fn Obligations.keep(edit self, rules: Rules, phrase: PhraseId) -> Bool {
  claim if result and old @next <= phrase { @next == phrase + 1 }
  claim every selection: Selection {
    if old @next <= phrase and leaves_out(selection, old @next, phrase) and selection.has(phrase) {
      judges_fairly(rules, selection, old self, self, result)
    }
  }

  @leave_out_before(rules, phrase) and @decide_next(rules, true)
}

// Leaves out each undecided phrase before `end`. Returns false if that breaks a dependency.
pub fn Obligations.leave_out_before(edit self, rules: Rules, end: PhraseId) -> Bool {
  claim if result { @next == max(old @next, end) }
  claim every selection: Selection {
    if leaves_out(selection, old @next, end) {
      judges_fairly(rules, selection, old self, self, result)
    }
  }

  while @next < end {
    invariant old @next <= @next <= max(old @next, end)
    invariant every selection: Selection {
      if leaves_out(selection, old @next, end) {
        judges_fairly(rules, selection, old self, self, true)
      }
    }

    if not @decide_next(rules, false) { return false }
  }

  true
}

fn Obligations.decide_next(edit self, rules: Rules, appears: Bool) -> Bool {
  claim if result { @next == old @next + 1 }
  claim every selection: Selection {
    if selection.has(old @next) == appears {
      judges_fairly(rules, selection, old self, self, result)
    }
  }

  decision = Decision { phrase: @next, appears }
  if @forced.has(decision.opposite()) { return false }

  @next += 1
  @forced.retain(each => each != decision)
  if rules.forced_by.get(decision) is some(later) {
    @forced.extend(later)
    @forced.sort()
    @forced.dedup()
  }

  true
}
