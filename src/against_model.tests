// Compares the program with the slow model in model.tests, on random notices.
import server/scenarios { run_command }
import ./channel { Channel }
import ./fitting { NoVersion, Outcome, fit }
import ./main { with_tool }
import ./markup
import ./model

fn expect_best(outcome: Outcome, readings: [model.Reading]) {
  limit = outcome.channel.limit
  chosen = outcome.version
  expect readings.has(model.Reading {
    text: chosen.text,
    score: chosen.score,
    phrases: chosen.phrases.keys().map(id => Int(id)).sorted(),
    left_out: chosen.cuts.map(cut => model.Entry {
      line: cut.line,
      text: cut.text,
      became: cut.replacement,
      not_for: if cut.is_for_channel { [] } else { [outcome.channel.name] },
    }),
  })

  fitting = readings.filter(reading => reading.text.char_count() <= limit)
  if fitting.min_by(reading => (-reading.score, reading.text.char_count())) is some(best) {
    expect outcome.excess() is none
    expect chosen.score == best.score and chosen.length() == best.text.char_count()
  } else {
    expect outcome.excess() == readings.map(reading => reading.text.char_count() - limit).min()
  }
}

// The channels have to differ only in their limits, or in names that no mark has.
fn expect_models_versions(sample: model.Sample, channels: [Channel]) {
  marked =
    markup.parse(sample.source(), model.channel_names.map(name => Channel { name, limit: 1 }))
  name = channels[0].name
  readings = sample.readings(name, is_one_line: channels[0].layout is :one_line)
  if not readings.is_empty() {
    for outcome in fit(marked, channels) { expect_best(outcome, readings) }
  } else if sample.source().has('@') {
    expect fit(marked, channels) fails NoVersion { channel: name }
  } else {
    expect fit(marked, channels) fails NoVersion { channel: none }
  }
}

test "each limit gets the best of all the versions that the model writes out" (seed: u64) {
  // The largest limit bounds the search, so it's sometimes below the notice's length.
  channels = List.filled_by(1 + Int(seed % 90), at => Channel { name: "{at}", limit: at + 1 })
  expect_models_versions(model.sample(seed), channels)
}

test "each channel gets the best of the versions that its marks allow in the model" (seed: u64) {
  sample = model.sample(seed, has_marks: true)
  for name in model.channel_names {
    channels = List.filled_by(15, at => Channel { name, limit: 1 + Int(seed % 6) + 6 * at })
    expect_models_versions(sample, channels)
  }
}

test "a one-line channel gets the best of the model's versions on one line" (
  seed: u64,
  has_marks: Bool,
) {
  channels = List.filled_by(1 + Int(seed % 90), at => Channel {
    name: "a",
    limit: at + 1,
    layout: :one_line,
  })

  expect_models_versions(model.sample(seed, has_marks), channels)
}

// What README.md says is printed for a reading of the model's.
fn section_for(name: Str, limit: Int, reading: model.Reading) -> Text {
  length = reading.text.char_count()
  verdict = match length - limit {
    1 => "TOO LONG. The shortest version is 1 character over the limit of {limit}"
    over if over > 1 =>
      "TOO LONG. The shortest version is {over} characters over the limit of {limit}"
    else => "{length} of {limit} characters, score {reading.score}"
  }

  entries = reading.left_out.map(entry => {
    became = if entry.became is some(text) { " became {as_listed(text)}" } else { "" }
    ending = if entry.not_for.has(name) { " (not for {name})" } else { "" }
    "  line {entry.line}: {as_listed(entry.text)}{became}{ending}\n"
  })

  heading = if entries.is_empty() { "nothing left out" } else { "left out" }
  "== {name}: {verdict} ==\n{reading.text}\n-- {heading} --\n{entries.join("")}"
}

// Returns a phrase as the list under a version quotes it.
fn as_listed(phrase: Str) -> Text {
  var line = phrase.replace("\n", " ").replace("\t", " ")
  while line.contains("  ") { line = line.replace("  ", " ") }
  "\"{line.trim_chars(ascii_set(" ,"))}\""
}

fn expect_models_output(sample: model.Sample, room: u8, one_line: [Text]) {
  channels: List<(Text, Int)> = [("a", 1 + Int(room) % 90), ("b", 600), ("text", 40)]
  with_tool(() => {
    limits = channels.map(((name, limit)) => "-l {name}={limit}")
    arguments = (limits + one_line.map(name => "--one-line {name}")).join(" ")
    result = run_command(arguments, input: sample.source())
    if model.channel_names.first_where(name => sample.readings(name).is_empty()) is some(name) {
      expect result.exit_code == 2 and result.stdout == ""
      expect result.stderr.ends_with(" for {name}\n") == sample.source().has('@')
      return
    }

    var rest = result.stdout + "\n", all_fit = true
    for (name, limit) in channels {
      best = model.best_of(sample.readings(name, one_line.has(name)), limit)
      sections = best.map(reading => section_for(name, limit, reading) + "\n")
      section = sections.first_where(each => rest.starts_with(each)) else sections[0]
      expect rest.first_bytes(section.size) == section
      rest = rest[section.size..]
      if best[0].text.char_count() > limit { all_fit = false }
    }

    expect rest == "" and result.stderr == ""
    expect result.exit_code == if all_fit { 0 } else { 1 }
  })
}

test "the whole output and the exit code are the model's" (seed: u64, room: u8) with scenarios {
  expect_models_output(model.sample(seed), room, one_line: [])
}

test "with channel marks, the output and the exit code are still the model's" (seed: u64, room: u8)
    with scenarios {
  expect_models_output(model.sample(seed, has_marks: true), room, one_line: [])
}

test "with channels on one line, the output and the exit code are still the model's" (
  seed: u64,
  room: u8,
  has_marks: Bool,
  choice: u8,
) with scenarios {
  sample = model.sample(seed, has_marks)
  choices: List<List<Text>> = [["a"], ["b"], ["text", "a"], ["a", "b", "text"]]
  expect_models_output(sample, room, choices[Int(choice) % choices.size])
}

// Random runs seldom draw such a notice, and almost never when they may draw marks, so this looks
// for one.
test "a notice that has no marks, and needs that the model can't meet, is refused" with scenarios {
  has_marks = each(false, true)
  var seed: u64 = 0
  while not is_impossible_without_marks(model.sample(seed, has_marks)) { seed += 1 }

  sample = model.sample(seed, has_marks)
  expect_models_versions(sample, [Channel { name: "a", limit: 600 }])
  expect_models_output(sample, room: 0, one_line: [])
}

fn is_impossible_without_marks(sample: model.Sample) -> Bool {
  not sample.source().has('@') and sample.readings().is_empty()
}
