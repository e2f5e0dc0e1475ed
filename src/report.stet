// The words that the command prints.
import ./harmonics { Order }
import ./layout { Speaker }

pub fn speakers_line(speakers: [Speaker]) -> Text {
  muted = speakers.count(speaker => speaker.is_muted)
  "Speakers: {speakers.size - muted} playing, {muted} muted"
}

pub fn order_line(requested: Order, used: Order) -> Text {
  if used == requested { return "Order: {used}" }
  next = "Order {used + 1} needs {harmonics.channel_count(used + 1)}."
  "Order: lowered from {requested} to {used}, as there are too few speakers. {next}"
}
