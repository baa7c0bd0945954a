// Gives each channel its version.
import ./channel { Channel }
import ./notice { Notice }
import ./search { Draft }
import ./version { Version }

// The best version that fits a channel, or the shortest of all if none does.
pub data Outcome { channel: Channel, version: Version }

// Returns how many characters too long the version is, or none if it fits.
pub fn Outcome.excess(self) -> Int? {
  claim (result is none) == (@version.text.char_count() <= @channel.limit)
  claim if result is some(over) { @channel.limit + over == @version.text.char_count() }

  length = @version.length()
  if length > @channel.limit { length - @channel.limit } else { none }
}

// Required phrases need others that can't appear with them, so there's no version of any length.
pub data ImpossibleNeeds {}

spec fn is_faithful(marked: Notice, chosen: Version) -> Bool {
  version.has_unmarked_text(marked, chosen.text) and every dependency in marked.dependencies {
    if chosen.phrases.has(dependency.phrase) { chosen.phrases.has(dependency.needs) }
  }
}

pub fn fit(marked: Notice, channels: [Channel]) -> List<Outcome> {
  proved require marked.is_well_numbered()
  claim if succeeds { result.map(outcome => outcome.channel) == channels }
  claim if succeeds {
    every outcome in result { is_faithful(marked, outcome.version) }
  }

  max_length = channels.map(each => Int(each.limit)).max() else return []
  contenders = search.contenders(marked, max_length)
  if contenders.is_empty() { fail ImpossibleNeeds {} }

  channels.map(each => Outcome { channel: each, version: version_for(marked, contenders, each) })
}

fn version_for(marked: Notice, contenders: [Draft], target: Channel) -> Version {
  claim is_faithful(marked, result)

  draft = contenders.last_where(each => each.length <= target.limit) else contenders[0]
  chosen = version.render(marked, draft.selection())
  if chosen.length() != draft.length or chosen.score != draft.score {
    panic("the search and the printer disagree about a version")
  }

  for dependency in marked.dependencies {
    if chosen.phrases.has(dependency.phrase) and not chosen.phrases.has(dependency.needs) {
      panic("the search broke a dependency")
    }
  }

  chosen
}
