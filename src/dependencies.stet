// Tracks what the phrases that a draft has kept or left out mean for those still to come.
import ./notice { Dependency, PhraseId }

type Decision { phrase: PhraseId, appears: Bool }
Decision is Ordered

// The later decisions that each decision forces.
pub type Rules { forced_by: Map<Decision, List<Decision>> }

pub fn Rules.new(dependencies: [Dependency]) -> Rules {
  var forced_by = Map<Decision, List<Decision>>()
  for dependency in dependencies {
    kept = Decision { phrase: dependency.phrase, appears: true }
    lost = Decision { phrase: dependency.needs, appears: false }
    if kept.phrase < lost.phrase {
      forced_by.get_or_insert(kept, []).push(lost.opposite())
    } else if lost.phrase < kept.phrase {
      forced_by.get_or_insert(lost, []).push(kept.opposite())
    }
  }

  Rules { forced_by }
}

fn Decision.opposite(self) -> Decision { Decision { ..self, appears: not @appears } }

// Phrases before `next` are decided, and are forgotten so that more drafts can be compared.
// `forced` is sorted for the same reason.
pub type Obligations { next: PhraseId = 0, forced: List<Decision> = [] }

pub fn Obligations.new() -> Obligations { Obligations {} }

// Keeps a phrase, and leaves out the undecided ones before it, which are in wordings that weren't
// chosen. Returns false if that breaks a dependency.
pub fn Obligations.keep(edit self, rules: Rules, phrase: PhraseId) -> Bool {
  @leave_out_before(rules, phrase) and @decide_next(rules, true)
}

// Leaves out each undecided phrase before `end`. Returns false if that breaks a dependency.
pub fn Obligations.leave_out_before(edit self, rules: Rules, end: PhraseId) -> Bool {
  while @next < end {
    if not @decide_next(rules, false) { return false }
  }

  true
}

fn Obligations.decide_next(edit self, rules: Rules, appears: Bool) -> Bool {
  decision = Decision { phrase: @next, appears }
  if @forced.has(decision.opposite()) { return false }

  @next += 1
  @forced.retain(each => each != decision)
  if rules.forced_by.get(decision) is some(later) {
    @forced.extend(later)
    @forced.sort()
    @forced.dedup()
  }

  true
}
