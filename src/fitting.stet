// Gives each channel its version.
import ./channel { Channel }
import ./channel_marks {
  channels_in_marks, is_in_a_mark, may_appear, names_a_channel, with_needs_for,
}
import ./channel_names { MisspelledChannel }
import ./crowding
import ./layout { Layout }
import ./notice { Notice }
import ./numbering { is_well_numbered }
import ./search { Draft }
import ./version { Selection, Version, is_allowed, selected_length, selected_score }

// The best version that fits a channel, or the shortest of all if none does.
pub data Outcome { channel: Channel, version: Version }

// Returns how many characters too long the version is, or none if it fits.
pub fn Outcome.excess(self) -> Int? {
  claim (result is none) == (@version.text.char_count() <= @channel.limit)
  claim if result is some(over) { @channel.limit + over == @version.text.char_count() }

  length = @version.length()
  if length > @channel.limit { length - @channel.limit } else { none }
}

// The marks and needs leave this channel no version of any length. If the notice has no marks, that
// goes for every channel alike, and none is named.
pub data NoVersion { channel: Text? }

// So many needs span one place that the search is too costly. One of them is typed on this line.
pub data TooManyNeeds { line: Int }

spec fn is_faithful(marked: Notice, chosen: Version, layout: Layout) -> Bool {
  version.has_unmarked_text(marked, layout, chosen.text)
    and every dependency in marked.dependencies {
      if chosen.phrases.has(dependency.phrase) { chosen.phrases.has(dependency.needs) }
    }
}

// However little room there is, a line such as the opt-out is never dropped, and nothing appears
// that was meant for other channels. `is_version_of` covers nested phrases too.
spec fn heeds_marks(marked: Notice, outcome: Outcome) -> Bool {
  name = outcome.channel.name
  (every part in marked.parts {
    if part is :phrase(phrase)
        and phrase.wordings[0].marks.has(notice.ChannelMark { kind: :always, channel: name }) {
      outcome.version.phrases.has(phrase.id)
    }
  }) and every id in outcome.version.phrases { may_appear(marked.parts, name, id) }
}

// No version that fits scores more, or scores the same and is shorter. One that doesn't fit is only
// chosen if it's the shortest of all.
spec fn is_best(marked: Notice, chosen: Version, target: Channel) -> Bool {
  every other: Selection {
    if is_allowed(marked, target.name, other) {
      length = selected_length(marked.parts, target.layout, other)
      score = selected_score(marked.parts, other)
      if chosen.text.char_count() > target.limit {
        chosen.text.char_count() <= length
      } else {
        length > target.limit
          or score < chosen.score
          or (score == chosen.score and chosen.text.char_count() <= length)
      }
    }
  }
}

spec fn is_version_of(marked: Notice, chosen: Version, target: Channel) -> Bool {
  any selection: Selection {
    is_allowed(marked, target.name, selection)
      and chosen.renders(marked, target.name, target.layout, selection)
  }
}

spec fn is_right_for(marked: Notice, chosen: Version, target: Channel) -> Bool {
  is_faithful(marked, chosen, target.layout)
    and heeds_marks(marked, Outcome { channel: target, version: chosen })
    and is_version_of(marked, chosen, target)
    and is_best(marked, chosen, target)
}

spec fn has_no_version(marked: Notice, name: Str) -> Bool {
  every selection: Selection { not is_allowed(marked, name, selection) }
}

spec fn is_first_with_no_version(marked: Notice, channels: [Channel], name: Str) -> Bool {
  has_no_version(marked, name) and any at, target in channels {
    target.name == name
      and every earlier in channels[..at] { not has_no_version(marked, earlier.name) }
  }
}

spec fn has_no_slip(marked: Notice, channels: [Channel]) -> Bool {
  every target in channels {
    every name: Text {
      if is_in_a_mark(marked.parts, name) and channel_names.looks_like(target.name, name) {
        is_in_a_mark(marked.parts, target.name)
      }
    }
  }
}

pub fn fit(marked: Notice, channels: [Channel]) -> List<Outcome> {
  proved require is_well_numbered(marked)
  claim if succeeds { result.map(outcome => outcome.channel) == channels }
  claim if succeeds {
    every outcome in result {
      is_faithful(marked, outcome.version, outcome.channel.layout) and heeds_marks(marked, outcome)
    }
  }

  claim if succeeds {
    every outcome in result {
      is_version_of(marked, outcome.version, outcome.channel)
        and is_best(marked, outcome.version, outcome.channel)
    }
  }

  claim if succeeds {
    every outcome in result {
      if outcome.channel.layout is :one_line { not outcome.version.text.has('\n') }
    }
  }

  // No channel escapes the marks that were meant for it by a slip in its name.
  claim if succeeds { has_no_slip(marked, channels) }
  claim if fails MisspelledChannel(_) { not has_no_slip(marked, channels) }

  // Without marks, no channel has a version. With them, the one that's named is the first that has
  // none.
  claim if fails NoVersion(refused) {
    match refused.channel {
      none => not names_a_channel(marked.parts)
        and every target in channels { has_no_version(marked, target.name) }
      some(name) =>
        names_a_channel(marked.parts) and is_first_with_no_version(marked, channels, name)
    }
  }

  claim if crowding.are_cheap(marked.dependencies) { never fails TooManyNeeds(_) }

  in_marks = channels_in_marks(marked.parts)
  channel_names.refuse_slips(channels, in_marks)
  if in_marks.is_empty() { fit_together(marked, channels) } else { fit_apart(marked, channels) }
}

// Without marks, the channels that have one layout differ only in length, so one search serves them
// all.
fn fit_together(marked: Notice, channels: [Channel]) -> List<Outcome> {
  proved require is_well_numbered(marked) and not names_a_channel(marked.parts)
  claim if succeeds {
    result.map(outcome => outcome.channel) == channels
      and every outcome in result { is_right_for(marked, outcome.version, outcome.channel) }
  }

  claim if fails NoVersion(refused) {
    refused.channel is none and every target in channels { has_no_version(marked, target.name) }
  }

  claim if crowding.are_cheap(marked.dependencies) { never fails TooManyNeeds(_) }

  as_typed = shared_contenders(marked, channels, :as_typed)
  one_line = shared_contenders(marked, channels, :one_line)
  channels.map(each => {
    contenders = match each.layout {
      :as_typed => as_typed[..]
      :one_line => one_line[..]
    }

    if contenders.is_empty() {
      proof no_channel_has_a_version(marked, channels, each.name)
      fail NoVersion { channel: none }
    }

    Outcome { channel: each, version: version_for(marked, contenders, each) }
  })
}

// There's no search for a layout that no channel has.
fn shared_contenders(marked: Notice, channels: [Channel], layout: Layout) -> List<Draft> {
  proved require is_well_numbered(marked) and not names_a_channel(marked.parts)
  claim every each in channels {
    if succeeds and each.layout == layout {
      search.are_contenders(result, marked, each.name, layout, each.limit)
    }
  }

  claim if crowding.are_cheap(marked.dependencies) { succeeds }

  alike = channels.filter(each => each.layout == layout)
  largest = alike.max_by(each => each.limit) else return []
  contenders = contenders_for(marked, largest)
  prove every each in alike {
    search.are_contenders(contenders, marked, each.name, layout, each.limit)
  } by {
    contenders_serve_all(contenders, marked, largest, each)
  }

  contenders
}

proof fn contenders_serve_all(
  contenders: [Draft],
  marked: Notice,
  largest: Channel,
  target: Channel,
) {
  require not names_a_channel(marked.parts) and target.limit <= largest.limit
  require search.are_contenders(contenders, marked, largest.name, target.layout, largest.limit)
  claim search.are_contenders(contenders, marked, target.name, target.layout, target.limit)

  prove every selection: Selection {
    is_allowed(marked, largest.name, selection) == is_allowed(marked, target.name, selection)
  } by {
    version.channels_are_alike(marked.parts, largest.name, target.name, selection)
  }
}

proof fn no_channel_has_a_version(marked: Notice, channels: [Channel], name: Str) {
  require not names_a_channel(marked.parts) and has_no_version(marked, name)
  claim every target in channels { has_no_version(marked, target.name) }

  prove every target in channels {
    every selection: Selection {
      is_allowed(marked, name, selection) == is_allowed(marked, target.name, selection)
    }
  } by {
    version.channels_are_alike(marked.parts, name, target.name, selection)
  }
}

// With marks, each channel has its own wordings and needs, and so its own search.
fn fit_apart(marked: Notice, channels: [Channel]) -> List<Outcome> {
  proved require is_well_numbered(marked)
  claim if succeeds {
    result.map(outcome => outcome.channel) == channels
      and every outcome in result { is_right_for(marked, outcome.version, outcome.channel) }
  }

  claim if fails NoVersion(refused) {
    refused.channel is some(name) and is_first_with_no_version(marked, channels, name)
  }

  claim if crowding.are_cheap(marked.dependencies) { never fails TooManyNeeds(_) }

  channels.map(each => fit_alone(marked, each))
}

fn fit_alone(marked: Notice, target: Channel) -> Outcome {
  proved require is_well_numbered(marked)
  claim if succeeds {
    result.channel == target and is_right_for(marked, result.version, target)
  }

  claim if fails NoVersion(refused) {
    refused.channel == target.name and has_no_version(marked, target.name)
  }

  claim if crowding.are_cheap(marked.dependencies) { never fails TooManyNeeds(_) }

  relevant = with_needs_for(marked, target.name)
  contenders = contenders_for(relevant, target)
  prove every selection: Selection {
    is_allowed(relevant, target.name, selection) == is_allowed(marked, target.name, selection)
  } by {
    if version.is_complete(marked.parts, target.name, selection) {
      version.only_possible_phrases_appear(marked.parts, target.name, selection)
    }
  }

  if contenders.is_empty() { fail NoVersion { channel: target.name } }

  Outcome { channel: target, version: version_for(marked, contenders, target) }
}

fn contenders_for(marked: Notice, target: Channel) -> List<Draft> {
  proved require is_well_numbered(marked)
  claim if succeeds {
    search.are_contenders(result, marked, target.name, target.layout, target.limit)
  }

  claim if crowding.are_cheap(marked.dependencies) { succeeds }

  crowd = crowding.largest_crowd(marked.dependencies)
  search.contenders(
    marked,
    target.name,
    target.layout,
    target.limit,
    crowding.max_search_size(crowd),
  ) catch _ {
    // Those at the crowd's ends are the likeliest to be bystanders.
    need = crowd[crowd.size / 2]
    line = notice.line_of(marked.parts, need.phrase) else panic("a need is typed in a phrase")
    fail TooManyNeeds { line }
  }
}

fn version_for(marked: Notice, contenders: [Draft], target: Channel) -> Version {
  proved require search.are_contenders(contenders, marked, target.name, target.layout, target.limit)
  claim is_right_for(marked, result, target)

  draft = contenders.last_where(each => each.length <= target.limit) else contenders[0]
  selection = draft.selection()
  proof version.only_selected_phrases_appear(marked.parts, selection)
  proof version.only_possible_phrases_appear(marked.parts, target.name, selection)
  version.render(marked, target.name, selection, target.layout)
}
