// The words that the command prints.
import ./fit { Lowest }
import ./harmonics { Order }
import ./layout { Speaker }
import ./mixing { Mix }
import ./sphere { Place }
import ./spot { Suggestion }
import ./survey { Survey }

pub fn speakers_line(speakers: [Speaker]) -> Text {
  muted = speakers.count(speaker => speaker.is_muted)
  "Speakers: {speakers.size - muted} playing, {muted} muted"
}

pub fn order_line(requested: Order, used: Order) -> Text {
  claim if used == requested {
    result == "Order: {requested}"
  } else {
    result.starts_with("Order: lowered from {requested} to {used},")
  }

  if used == requested { return "Order: {used}" }
  next = "Order {used + 1} needs {harmonics.channel_count(used + 1)}."
  "Order: lowered from {requested} to {used}, as there are too few speakers. {next}"
}

pub fn quality_lines(mix: Mix, measured: Survey, lowest: Lowest) -> List<Text> {
  heading: Text = if lowest == -90 { "All around:" } else { "From elevation {lowest}° up:" }
  var lines = [heading] + figures(mix.order, measured)
  for weak in measured.weak_places() {
    errors = "off by {degrees(weak.errors.direction)}, spread over {degrees(weak.errors.spread)}"
    lines.push("  Weak at {name(Place.nearest(weak.source))}: {errors}")
  }

  lines
}

pub fn spot_line(place: Place) -> Text { "Best spot for one more speaker: {name(place)}" }

pub fn suggestion_lines(suggestion: Suggestion, current: Mix, lowest: Lowest) -> List<Text> {
  claim result.size > 0 and result[0] == spot_line(suggestion.place)

  order = suggestion.mix.order
  var lines: List<Text> = [spot_line(suggestion.place)]
  height = suggestion.place.direction().z
  if lowest == -90 and height < 0.0 and current.speakers.all(speaker => speaker.z > height) {
    lines.push("  That's below all the others. If nothing can go so low, set --lowest.")
  }

  lines.push(if order > current.order { "With it, at order {order}:" } else { "With it:" })
  lines + figures(order, Survey(suggestion.mix, lowest))
}

fn figures(order: Order, measured: Survey) -> List<Text> {
  aim = mean_and_worst(measured, errors => errors.direction)
  spread = mean_and_worst(measured, errors => errors.spread)
  loudness = measured.largest(errors => errors.loudness.abs())
  [
    "  Direction: off by {aim}",
    "  Focus: spread over {spread} (order {order}'s ideal is {degrees(mixing.ideal_spread(order))})",
    "  Loudness: within {loudness.to_fixed(2)} dB",
    "  Coverage: {shares(measured)}",
  ]
}

fn shares(measured: Survey) -> Text {
  survey.Verdict.all.map(verdict => "{percent(measured.share(verdict))} {verdict.name}").join(", ")
}

fn name(place: Place) -> Text { "azimuth {place.azimuth}°, elevation {place.elevation}°" }

fn mean_and_worst(measured: Survey, measure: fn(survey.Errors) -> F64) -> Text {
  "{degrees(measured.mean(measure))} on average, {degrees(measured.largest(measure))} at worst"
}

fn degrees(angle: F64) -> Text { "{angle.to_fixed(1)}°" }

// A small poor patch mustn't be rounded away.
fn percent(share: F64) -> Text {
  if 0.0 < share < 0.01 { return "under 1%" }
  if 0.99 < share < 1.0 { return "over 99%" }
  "{(share * 100.0).round()}%"
}
