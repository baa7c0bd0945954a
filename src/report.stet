// What's printed for each channel.
import ./channel { Channel }

pub fn fits(channel: Channel, text: Str) -> Bool { text.char_count() <= channel.limit }

pub fn section(channel: Channel, text: Str) -> Text {
  length = text.char_count()
  verdict = if fits(channel, text) {
    "{length} of {channel.limit} characters"
  } else {
    excess = (length - channel.limit).with_noun("character", "characters")
    "TOO LONG. The shortest version is {excess} over the limit of {channel.limit}"
  }

  "== {channel.name}: {verdict} ==\n{text}\n"
}
