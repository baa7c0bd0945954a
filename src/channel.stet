// The places where a notice is announced, and how much room each one has.
import ./layout { Layout }

pub type Limit = Int where it >= 1
pub data Channel { name: Text, limit: Limit, layout: Layout = :as_typed }

pub const defaults: List<Channel> = [
  Channel { name: "text", limit: 160 },
  Channel { name: "banner", limit: 90 },
  Channel { name: "flyer", limit: 600 },
]

pub Channel is Shown {
  fn text(self) -> Text { "{@name}={@limit}" }
}

pub Channel is FromText {
  misfit = "must be a name and a number of characters from 1 up, as in text=160"

  fn read(text: Str) -> Channel? {
    (name, digits) = text.cut('=')
    if name.is_blank() or name.has_controls() { return none }
    Channel { name, limit: try Limit.of(try (try digits).to_int()) }
  }
}

// Returns a name that two of the channels share.
pub fn repeated_name(channels: [Channel]) -> Text? {
  var names = Set<Text>()
  for channel in channels {
    if names.has(channel.name) { return channel.name }
    names.add(channel.name)
  }

  none
}

// None of the run's channels has this name.
pub data NoSuchChannel { name: Text }

// `now` has the same channels as `was`, and those that are named are on one line.
pub spec fn are_put_on_one_line(now: [Channel], was: [Channel], names: [Text]) -> Bool {
  now.size == was.size and every at, channel in was {
    now[at]
      == if names.has(channel.name) { Channel { ..channel, layout: :one_line } } else { channel }
  }
}

pub fn put_on_one_line(channels: [Channel], names: [Text]) -> List<Channel> {
  claim if succeeds { are_put_on_one_line(result, channels, names) }
  claim succeeds == every name in names {
    any channel in channels { channel.name == name }
  }

  claim if fails NoSuchChannel(unknown) {
    names.has(unknown.name) and every channel in channels { channel.name != unknown.name }
  }

  for name in names {
    if not channels.any(channel => channel.name == name) { fail NoSuchChannel { name } }
  }

  channels.map(channel => Channel {
    ..channel,
    layout: if names.has(channel.name) { :one_line } else { channel.layout },
  })
}
