// A margin is white space that's typed just inside a bracket. This moves it to where it's read as
// standing, and mending later decides whether it's only padding.
part of markup

// Reads white space, which a \ at a line's end doesn't interrupt.
fn Parser.leading_space(edit self) -> Text {
  claim result.bytes == space_of(old @unread()) and @unread() == after_space(old @unread())

  var space: Text = @input.eat_while(white_space)
  while @input.eat("\\\n") {
    invariant @unread().skip(0, white_space) == 0
    invariant space_of(old @unread()) == space.bytes + space_of(@unread())
    invariant after_space(old @unread()) == after_space(@unread())

    space.add(@input.eat_while(white_space))
  }

  space
}

fn add_margin(edit parts: List<Part>, margin: Str) {
  claim parsed(parts) == parsed(old parts) + margins(margin.bytes)

  if not margin.is_empty() {
    parts.push(:margin(Gap.of(margin) else panic("a margin is white space")))
  }
}

fn is_margin(part: Part) -> Bool { part is :margin(_) }

// Moves the margins that touch the phrase's brackets outside them, and drops those before a |.
// One that came out of a nested phrase is treated alike, so it can move through several brackets.
// A margin that starts a later wording stays there, since it counts only with that wording.
fn with_margins_outside(take phrase: Phrase) -> List<Part> {
  proved require holds_its_ids(phrase)
  proved require every wording in phrase.wordings { have_text(wording.parts) }
  claim are_in_order(result)
    and are_between(result, old phrase.id, old phrase.end)
    and reaches(result, old phrase.end - 1)

  claim have_text(result) and parsed(result) == with_margins_moved(old phrase)

  spec typed_wordings = phrase.wordings
  var before = List<Part>(), after = List<Part>()
  for index, edit wording in phrase.wordings {
    // This step isn't needed, but it says what's left in each wording that's done.
    invariant every at in 0..index {
      parsed_heading(phrase.wordings[at]) == parsed_heading(typed_wordings[at])
        and parsed(phrase.wordings[at].parts) == left_inside(parsed(typed_wordings[at].parts), at)
    }

    // Nor is this one, but it saves the prover a long search.
    invariant holds_its_ids(phrase) and before.all(is_margin) and after.all(is_margin)
    invariant if index == 0 {
      before.is_empty()
    } else {
      parsed(before) == lead(parsed(typed_wordings[0].parts))
        and parsed(after) == trail(parsed(typed_wordings[index - 1].parts))
    }

    first = wording.parts.find_where(part => not is_margin(part)) else panic("it has words")
    last = wording.parts.find_last_where(part => not is_margin(part)) else panic("it has words")
    proof margins_split_off(wording.parts, first, last)
    after = wording.parts.split_off(last + 1)
    if index == 0 {
      before.extend(wording.parts[..first])
      wording.parts.remove_range(0, first)
    }
  }

  proof same_wordings(phrase.wordings, typed_wordings)
  before + [:phrase(phrase)] + after
}
