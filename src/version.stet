// One way of wording a notice.
import ./channel_marks { is_in_a_mark, may_appear, names_a_channel }
import ./layout { Layout, keeps_words }
import ./mend { Piece }
import ./notice { Dependency, Notice, Part, Phrase, PhraseId }
import ./omissions { Omission, omission_of }
import ./spelling

// The position of the wording that each phrase appears in. A phrase that's left out has no entry.
pub type Selection = Map<PhraseId, Size>

// `replacement` is the alternative that was printed, or none if the whole phrase was left out.
// A phrase isn't for the channel if none of its wordings is.
pub data Cut { line: Int, text: Text, replacement: Text?, is_for_channel: Bool = true }

// `phrases` are those that appear in the text.
pub data Version { text: Text, score: Int, phrases: Set<PhraseId>, cuts: List<Cut> }

pub fn Version.length(self) -> Int { @text.char_count() }

pub spec fn has_unmarked_text(marked: Notice, layout: Layout, text: Str) -> Bool {
  every part in marked.parts {
    if part is :words(words) { text.bytes.contains(layout.printed(words.text.bytes)) }
  }
}

// The selections that stand for a version of the notice in a channel. Each names just the phrases
// that appear.
pub spec fn is_allowed(marked: Notice, channel: Str, selection: Selection) -> Bool {
  is_complete(marked.parts, channel, selection)
    and (every id, _ in selection { selected_phrases(marked.parts, selection).has(id) })
    and meets_needs(marked.dependencies, selection)
}

// Each phrase that's reached has one of its own wordings that's for the channel, unless it's
// optional there and left out.
pub spec fn is_complete(parts: [Part], channel: Str, selection: Selection) -> Bool {
  every part in parts {
    if part is :phrase(phrase) {
      if selection.get(phrase.id) is some(chosen) {
        chosen < phrase.wordings.size
          and phrase.wordings[chosen].is_for(channel)
          and is_complete(phrase.wordings[chosen].parts, channel, selection)
      } else {
        phrase.is_optional_in(channel)
      }
    }
  }
}

pub spec fn meets_needs(dependencies: [Dependency], selection: Selection) -> Bool {
  every dependency in dependencies {
    if selection.has(dependency.phrase) { selection.has(dependency.needs) }
  }
}

// The notice in the order that it was typed, with each phrase replaced by its selected wording, or
// else by an omission. Unmarked text is the same whatever is selected.
pub spec fn selected_pieces(parts: [Part], selection: Selection) -> [Piece] {
  parts.flat_map(part => part_pieces(part, selection))
}

pub spec fn part_pieces(part: Part, selection: Selection) -> [Piece] {
  match part {
    :words(words) => [:words(words)]
    :gap(gap) => [:gap(gap)]
    :margin(margin) => [:margin(margin)]
    :phrase(phrase) => if selection.get(phrase.id) is some(chosen)
        and chosen < phrase.wordings.size {
      selected_pieces(phrase.wordings[chosen].parts, selection)
    } else {
      [:omission(known_omission(phrase) else Omission {})]
    }
  }
}

// The phrases that appear, which leaves out any that are nested in a wording that doesn't.
pub spec fn selected_phrases(parts: [Part], selection: Selection) -> [PhraseId] {
  parts.flat_map(part => part_phrases(part, selection))
}

pub spec fn part_phrases(part: Part, selection: Selection) -> [PhraseId] {
  if part is :phrase(phrase)
      and selection.get(phrase.id) is some(chosen)
      and chosen < phrase.wordings.size {
    [phrase.id] + selected_phrases(phrase.wordings[chosen].parts, selection)
  } else {
    []
  }
}

pub proof fn only_selected_phrases_appear(parts: [Part], selection: Selection) {
  claim every id in selected_phrases(parts, selection) { selection.has(id) }

  prove every part in parts {
    every id in part_phrases(part, selection) { selection.has(id) }
  } by {
    if part is :phrase(phrase)
        and selection.get(phrase.id) is some(chosen)
        and chosen < phrase.wordings.size {
      only_selected_phrases_appear(phrase.wordings[chosen].parts, selection)
    }
  }
}

// Without marks, what one channel allows, they all do.
pub proof fn channels_are_alike(parts: [Part], one: Str, other: Str, selection: Selection) {
  require not names_a_channel(parts)
  claim is_complete(parts, one, selection) == is_complete(parts, other, selection)

  // With no marks, neither channel is in one.
  prove not is_in_a_mark(parts, one) and not is_in_a_mark(parts, other)

  prove every part in parts {
    if part is :phrase(phrase)
        and selection.get(phrase.id) is some(chosen)
        and chosen < phrase.wordings.size {
      nested = phrase.wordings[chosen].parts
      is_complete(nested, one, selection) == is_complete(nested, other, selection)
    }
  } by {
    if part is :phrase(phrase)
        and selection.get(phrase.id) is some(chosen)
        and chosen < phrase.wordings.size {
      channels_are_alike(phrase.wordings[chosen].parts, one, other, selection)
    }
  }
}

pub proof fn only_possible_phrases_appear(parts: [Part], channel: Str, selection: Selection) {
  require is_complete(parts, channel, selection)
  claim every id in selected_phrases(parts, selection) { may_appear(parts, channel, id) }

  prove every part in parts {
    every id in part_phrases(part, selection) { may_appear(parts, channel, id) }
  } by {
    if part is :phrase(phrase) and selection.get(phrase.id) is some(chosen) {
      only_possible_phrases_appear(phrase.wordings[chosen].parts, channel, selection)
    }
  }
}

pub spec fn selected_length(parts: [Part], layout: Layout, selection: Selection) -> Int {
  layout.printed(mend.joined(selected_pieces(parts, selection))).char_count()
}

pub spec fn selected_score(parts: [Part], selection: Selection) -> Int {
  parts.sum(part => part_score(part, selection))
}

pub spec fn part_score(part: Part, selection: Selection) -> Int {
  if part is :phrase(phrase)
      and selection.get(phrase.id) is some(chosen)
      and chosen < phrase.wordings.size {
    phrase.wordings[chosen].score + selected_score(phrase.wordings[chosen].parts, selection)
  } else {
    0
  }
}

// To a proof, this is none for a call that doesn't return.
pub fn known_omission(phrase: Phrase) -> Omission? { omission_of(phrase) }

// The phrases that are reached, and are left out or reworded, in the order of the notice.
spec fn changed_phrases(parts: [Part], selection: Selection) -> [Phrase] {
  parts.flat_map(part => part_changes(part, selection))
}

spec fn part_changes(part: Part, selection: Selection) -> [Phrase] {
  :phrase(phrase) = part else return []
  chosen = selection.get(phrase.id) else return [phrase]
  if chosen >= phrase.wordings.size { return [phrase] }

  nested = changed_phrases(phrase.wordings[chosen].parts, selection)
  if chosen == 0 { nested } else { [phrase] + nested }
}

spec fn are_cuts_of(cuts: [Cut], phrases: [Phrase], channel: Str, selection: Selection) -> Bool {
  cuts.size == phrases.size
    and every at, cut in cuts { is_cut_of(cut, phrases[at], channel, selection) }
}

spec fn is_cut_of(cut: Cut, phrase: Phrase, channel: Str, selection: Selection) -> Bool {
  cut.line == phrase.line and is_full_text(cut.text, phrase) and match selection.get(phrase.id) {
    none => cut.replacement is none
      and cut.is_for_channel == any wording in phrase.wordings { wording.is_for(channel) }
    some(chosen) => phrase.wordings.get(chosen) is some(wording)
      and cut.is_for_channel
      and cut.replacement is some(printed)
      and printed.bytes == mend.joined(selected_pieces(wording.parts, selection))
  }
}

spec fn is_full_text(text: Str, phrase: Phrase) -> Bool {
  any firsts: Selection {
    (every id in phrase.id..phrase.end { firsts.get(id) == 0 })
      and text.bytes == mend.joined(selected_pieces(phrase.wordings[0].parts, firsts))
  }
}

// The version has the selection's text, score and phrases, and lists just what it changes.
pub spec fn Version.renders(
  self,
  marked: Notice,
  channel: Str,
  layout: Layout,
  selection: Selection,
) -> Bool {
  pieces = selected_pieces(marked.parts, selection)
  @text.bytes == layout.printed(mend.joined(pieces))
    and spelling.spells(mend.joined(pieces), pieces)
    and @score == selected_score(marked.parts, selection)
    and are_cuts_of(@cuts, changed_phrases(marked.parts, selection), channel, selection)
    and every id: PhraseId {
      @phrases.has(id) == selected_phrases(marked.parts, selection).has(id)
    }
}

// The layout is for the version's text, and not for the phrases that its cuts quote.
pub fn render(
  marked: Notice,
  channel: Str,
  selection: Selection,
  layout: Layout = :as_typed,
) -> Version {
  claim has_unmarked_text(marked, layout, result.text)
  claim result.renders(marked, channel, layout, selection)

  scores = scores_of(marked.parts, selection)
  mended = text_of(marked.parts, selection)
  prove every part in marked.parts {
    if part is :words(words) {
      layout.printed(mended.bytes).contains(layout.printed(words.text.bytes))
    }
  } by {
    if part is :words(words) { keeps_words(layout, mended.bytes, words) }
  }

  Version {
    text: layout.apply(mended),
    score: scores.sum(((_, score)) => score),
    phrases: Set.of(scores.map(((phrase, _)) => phrase)),
    cuts: cuts_of(marked.parts, channel, selection),
  }
}

fn text_of(parts: [Part], selection: Selection) -> Text { mend.join(pieces_of(parts, selection)) }

// Returns the phrase with nothing left out or shortened.
fn full_text(phrase: Phrase) -> Text {
  claim is_full_text(result, phrase)

  var first_wordings = Selection()
  for id in phrase.id..phrase.end { first_wordings[id] = 0 }
  text_of(phrase.wordings[0].parts, first_wordings)
}

fn pieces_of(parts: [Part], selection: Selection) -> List<Piece> {
  claim every part in parts {
    if part is :words(words) { result.has(:words(words)) }
  }

  claim result == selected_pieces(parts, selection)

  var pieces = List<Piece>()
  for at, part in parts {
    invariant pieces == selected_pieces(parts[..at], selection)

    match part {
      :words(words) => pieces.push(:words(words))
      :gap(gap) => pieces.push(:gap(gap))
      :margin(margin) => pieces.push(:margin(margin))
      :phrase(phrase) => match selection.get(phrase.id) {
        some(chosen) => pieces.append(pieces_of(phrase.wordings[chosen].parts, selection))
        none => pieces.push(:omission(omission_of(phrase)))
      }
    }
  }

  pieces
}

// Returns the score of each phrase that appears.
fn scores_of(parts: [Part], selection: Selection) -> List<(PhraseId, Int)> {
  claim result.map(((phrase, _)) => phrase) == selected_phrases(parts, selection)
  claim result.sum(((_, score)) => score) == selected_score(parts, selection)

  var scores = List<(PhraseId, Int)>()
  for at, part in parts {
    invariant scores.sum(((_, score)) => score) == selected_score(parts[..at], selection)

    if part is :phrase(phrase) and selection.get(phrase.id) is some(chosen) {
      wording = phrase.wordings[chosen]
      scores.push((phrase.id, wording.score))
      scores.append(scores_of(wording.parts, selection))
    }
  }

  scores
}

// Lists the cuts in the order of the notice. A cut covers the phrases that are nested in its text.
fn cuts_of(parts: [Part], channel: Str, selection: Selection) -> List<Cut> {
  claim are_cuts_of(result, changed_phrases(parts, selection), channel, selection)

  var cuts = List<Cut>()
  for at, part in parts {
    invariant are_cuts_of(cuts, changed_phrases(parts[..at], selection), channel, selection)

    :phrase(phrase) = part else continue
    chosen = selection.get(phrase.id) else {
      cuts.push(Cut {
        line: phrase.line,
        text: full_text(phrase),
        replacement: none,
        is_for_channel: phrase.is_for(channel),
      })

      continue
    }

    printed = phrase.wordings[chosen].parts
    if chosen > 0 {
      replacement = text_of(printed, selection)
      cuts.push(Cut { line: phrase.line, text: full_text(phrase), replacement })
    }

    cuts.append(cuts_of(printed, channel, selection))
  }

  cuts
}
