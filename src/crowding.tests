import server/scenarios { CommandResult, run_command }
import ./main { with_tool }

fn crowd_size(pairs: [(PhraseId, PhraseId)]) -> Int {
  largest_crowd(pairs.map(((phrase, needs)) => Dependency { phrase, needs })).size
}

expect crowd_size([]) == 0 and crowd_size([(3, 3)]) == 0

test "needs count together only where they overlap, whichever way they point" {
  expect crowd_size([(1, 0), (3, 2), (2, 1)]) == 1
  expect crowd_size([(3, 0), (1, 4), (5, 2)]) == 3
  expect crowd_size([(9, 0), (2, 1), (4, 3)]) == 2
}

test "needs that share a phrase count as one" {
  expect crowd_size([(1, 0), (2, 0), (3, 0)]) == 1
  expect crowd_size([(0, 3), (1, 3), (3, 2)]) == 1
}

test "a phrase's near need doesn't hide its far one" {
  expect crowd_size([(1, 0), (3, 2), (4, 0), (5, 2)]) == 2
}

test "the search may grow without limit for 6 needs, far for 16, and a little for more" {
  (count, size) =
    each((6, none), (7, some(6_000_000)), (16, some(6_000_000)), (17, some(1_000_000)))
  needs = List.filled_by(count, at => Dependency { phrase: 100 + at, needs: at })
  expect max_search_size(largest_crowd(needs)) == size
}

test "too many needs are refused, with the line of one that's far from its phrase" with scenarios {
  foods = List.filled_by(30, at => "[1 #p{at}: food]").join(" ")
  translations = List.filled_by(30, at => "[1 needs #p{at}: pan]").join(" ")
  notice = "[1 #bus: Bus] [1 needs #bus: 12]\n{foods}\n[1: Y\n{translations}]\n[1 needs #bus: Free]"
  with_tool(() => {
    expect run_command("", input: notice) == CommandResult {
      exit_code: 2,
      stderr: "shrink: line 4: too many needs span the same place. "
        + "Move each phrase next to the one it needs\n",
    }
  })
}
