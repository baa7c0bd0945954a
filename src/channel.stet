// The places where a notice is announced, and how much room each one has.
import ./layout { Layout }

pub type Limit = Int where it >= 1
pub data Channel { name: Text, limit: Limit, layout: Layout = :as_typed }

pub const defaults: List<Channel> = [
  Channel { name: "text", limit: 160 },
  Channel { name: "banner", limit: 90 },
  Channel { name: "flyer", limit: 600 },
]

pub Channel is Shown {
  fn text(self) -> Text { "{@name}={@limit}" }
}

pub Channel is FromText {
  misfit = "must be a name and a number of characters from 1 up, as in text=160"

  fn read(text: Str) -> Channel? {
    (name, digits) = text.cut('=')
    if name.is_blank() or name.has_controls() { return none }
    Channel { name, limit: try Limit.of(try (try digits).to_int()) }
  }
}

// Returns a name that two of the channels share.
pub fn repeated_name(channels: [Channel]) -> Text? {
  var names = Set<Text>()
  for channel in channels {
    if names.has(channel.name) { return channel.name }
    names.add(channel.name)
  }

  none
}
