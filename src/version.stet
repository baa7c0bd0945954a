// One way of wording a notice.
import ./mend { Piece }
import ./notice { Notice, Part, PhraseId }

// The position of the wording that each phrase appears in. A phrase that's left out has no entry.
pub type Selection = Map<PhraseId, Size>

pub data Version { text: Text, score: Int }

pub fn Version.length(self) -> Int { @text.char_count() }

pub fn render(marked: Notice, selection: Selection) -> Version {
  Version {
    text: mend.join(pieces_of(marked.parts, selection)),
    score: score_of(marked.parts, selection),
  }
}

fn pieces_of(parts: [Part], selection: Selection) -> List<Piece> {
  var pieces = List<Piece>()
  for part in parts {
    match part {
      :words(words) => pieces.push(:words(words))
      :gap(gap) => pieces.push(:gap(gap))
      :phrase(phrase) => match selection.get(phrase.id) {
        some(chosen) => pieces.append(pieces_of(phrase.wordings[chosen].parts, selection))
        none => pieces.push(:omission)
      }
    }
  }

  pieces
}

fn score_of(parts: [Part], selection: Selection) -> Int {
  var score = 0
  for part in parts {
    if part is :phrase(phrase) and selection.get(phrase.id) is some(chosen) {
      wording = phrase.wordings[chosen]
      score += wording.score + score_of(wording.parts, selection)
    }
  }

  score
}
