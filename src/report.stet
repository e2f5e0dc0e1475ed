// The words that the command prints.
import ./harmonics { Order }
import ./layout { Speaker }
import ./loudness
import ./mixing { Mix }
import ./scopes { Scope }
import ./sphere { Direction, Place }
import ./spot { Suggestion }
import ./survey { Survey }

// How far a speaker near ear height can be from it, in degrees. The rest is for rounding.
const near_ear_height = 20.0 + 1e-9

// Where "under 1%" and "over 99%" lie among the whole percents.
const under_one = 0.5
const over_99 = 99.5

pub fn speakers_line(speakers: [Speaker]) -> Text {
  muted = speakers.count(speaker => speaker.is_muted)
  "Speakers: {speakers.size - muted} playing, {muted} muted"
}

pub fn order_line(requested: Order, used: Order, scope: Scope) -> Text {
  claim if used == requested {
    result == "Order: {requested}"
  } else {
    result.starts_with("Order: lowered from {requested} to {used},")
  }

  if used == requested { return "Order: {used}" }
  next = "Order {used + 1} needs {scope.speakers_needed(used + 1)}."
  "Order: lowered from {requested} to {used}, as there are too few speakers. {next}"
}

// A line for a flat room that would get a higher order with --horizon, or else no line.
pub fn horizon_hint(playing: [Direction], requested: Order, used: Order) -> List<Text> {
  require not playing.is_empty()

  carried = Scope.horizon.usable_order(requested, playing.size)
  is_near_ear_height = playing.all(speaker => sphere.elevation(speaker).abs() <= near_ear_height)
  if not is_near_ear_height or carried <= used { return [] }
  ["  The speakers are all near ear height. With --horizon they carry order {carried}."]
}

pub fn quality_lines(mix: Mix, measured: Survey, scope: Scope) -> List<Text> {
  heading: Text = match scope {
    :above(-90) => "All around:"
    :above(lowest) => "From elevation {lowest}° up:"
    :horizon => "On the horizon:"
  }

  var lines = [heading] + figures(mix, measured, scope)
  for weak in measured.weak_places() {
    errors = "off by {degrees(weak.errors.direction)}, spread over {degrees(weak.errors.spread)}"
    lines.push("  Weak at {name(Place.nearest(weak.source))}: {errors}")
  }

  lines
}

pub fn spot_line(place: Place) -> Text { "Best spot for one more speaker: {name(place)}" }

// `before` is the survey of `current`.
pub fn suggestion_lines(
  suggestion: Suggestion,
  current: Mix,
  before: Survey,
  scope: Scope,
) -> List<Text> {
  claim result.size > 0 and result[0] == spot_line(suggestion.place)

  order = suggestion.mix.order
  var lines: List<Text> = [spot_line(suggestion.place)]
  height = suggestion.place.direction().z
  if scope == :above(-90) and height < 0.0 and current.speakers.all(speaker => speaker.z > height) {
    lines.push("  That's below all the others. If nothing can go so low, set --lowest.")
  }

  lines.push(if order > current.order { "With it, at order {order}:" } else { "With it:" })
  after = Survey(suggestion.mix, scope)
  lines
    + figures(suggestion.mix, after, scope)
    + strictness_hint(current.order, before.share(:good), order, after.share(:good))
}

// A line for a room that's printed as less good at a higher order, or else no line.
fn strictness_hint(order: Order, good: F64, next: Order, next_good: F64) -> List<Text> {
  if next <= order or rounded_percent(next_good) >= rounded_percent(good) { return [] }
  ["  Order {next} is judged more strictly. To compare at order {order}, set --order {order}."]
}

fn figures(mix: Mix, measured: Survey, scope: Scope) -> List<Text> {
  aim = mean_and_worst(measured, errors => errors.direction)
  spread = mean_and_worst(measured, errors => errors.spread)
  ideal = degrees(scope.ideal_spread(mix.order))
  [
    "  Direction: off by {aim}",
    "  Focus: spread over {spread} (order {mix.order}'s ideal is {ideal})",
    "  Loudness: within {loudness_errors(mix, measured, scope)}",
    "  Coverage: {shares(measured)}",
  ]
}

fn loudness_errors(mix: Mix, measured: Survey, scope: Scope) -> Text {
  in_scope = measured.largest(errors => errors.loudness.abs())
  if scope is :above(_) { return decibels(in_scope) }
  "{decibels(in_scope)}, and {decibels(max(in_scope, loudness.worst(mix)))} at any height"
}

fn shares(measured: Survey) -> Text {
  survey.Verdict.all.map(verdict => "{percent(measured.share(verdict))} {verdict.name}").join(", ")
}

fn name(place: Place) -> Text { "azimuth {place.azimuth}°, elevation {place.elevation}°" }

fn mean_and_worst(measured: Survey, measure: fn(survey.Errors) -> F64) -> Text {
  "{degrees(measured.mean(measure))} on average, {degrees(measured.largest(measure))} at worst"
}

fn degrees(angle: F64) -> Text { "{angle.to_fixed(1)}°" }

fn decibels(error: F64) -> Text { "{error.to_fixed(2)} dB" }

fn percent(share: F64) -> Text {
  rounded = rounded_percent(share)
  if rounded == under_one { return "under 1%" }
  if rounded == over_99 { return "over 99%" }
  "{rounded}%"
}

// A small poor patch mustn't be rounded away.
fn rounded_percent(share: F64) -> F64 {
  if 0.0 < share < 0.01 { return under_one }
  if 0.99 < share < 1.0 { return over_99 }
  (share * 100.0).round()
}
