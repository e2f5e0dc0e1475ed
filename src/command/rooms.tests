// Layouts that several tests of the whole command use.
import random
import ../rigs

// Each row is a name, an azimuth, an elevation, a distance and whether the speaker is muted.
pub fn polar(rows: [Text]) -> Text { "name,azimuth,elevation,distance,muted\n{rows.join("\n")}" }

pub const pair = "name,x,y,z\na,2,1,0\nb,2,-1,0"

pub const square = polar(["a,45,0,3,no", "b,135,0,3,no", "c,-135,0,3,no", "d,-45,0,3,no"])

// Four speakers all around, and one that's muted.
pub const room = polar([
  "front,0,0,4,no",
  "left,115,-20,3,no",
  "broken,180,0,9,yes",
  "right,-120,-15,2,no",
  "top,170,75,3.5,no",
])

// Its left speaker has been moved to the front, so it has good, fair and poor directions.
pub fn one_sided() -> Text { room.replace("left,115", "left,40") }

// A rough ring on stands.
pub const stands = polar([
  "a,12,5,4,no",
  "b,55,12,3,no",
  "c,100,-8,2.5,no",
  "d,148,15,3,no",
  "e,-170,10,5,no",
  "f,-118,0,3.5,no",
  "g,-75,18,2,no",
  "h,-28,6,4,no",
])

// It has good, fair and poor azimuths, and a muted speaker.
pub fn open_at_the_back() -> Text { stands.replace("e,-170,10,5,no", "e,-170,10,5,yes") }

// Speakers all around, at uneven angles and distances.
pub fn hall(count: Int = 18) -> Text {
  polar(List.filled_by(count, at => {
    elevation = (1.0 - F64(2 * at + 1) / F64(count)).asin().to_degrees().round()
    "s{at},{(at * 137 + at * at % 5 * 4) % 360},{elevation},{2 + at % 4},no"
  }))
}

// Eight speakers at ear height and four above them, with nothing below.
pub fn dome() -> Text {
  polar(List.filled_by(12, at => {
    if at < 8 { "s{at},{at * 45},0,4,no" } else { "s{at},{(at - 8) * 90 + 20},45,3,no" }
  }))
}

// Speakers at ear height, each named after its azimuth.
pub fn flat_room(azimuths: [Int]) -> Text {
  polar(azimuths.map(azimuth => "s{azimuth},{azimuth},0,3,no"))
}

// From 4 to 17 speakers within a few degrees of ear height. Such a room has specks, high up and low
// down, where a sound loses its direction, and the direction's error peaks sharply around them.
pub fn nearly_flat(edit rng: random.Rng) -> Text {
  tilt = [0, 1, 2, 5, 10][rng.below(5)]
  polar(List.filled_by(4 + rng.below(14), at => {
    "s{at},{rng.below(360)},{rng.below(2 * tilt + 1) - tilt},3,no"
  }))
}

// Rows for `polar`, of speakers anywhere and at any distance. Many coincide or hang at a pole.
pub fn anywhere(edit rng: random.Rng) -> List<Text> {
  var rows = List<Text>()
  for at, (azimuth, elevation) in rigs.angles(edit rng) {
    rows.push("s{at},{azimuth},{elevation},{1 + rng.below(9)},no")
  }

  rows
}

pub fn shuffled(take rows: List<Text>, edit rng: random.Rng) -> List<Text> {
  rng.shuffle(edit rows)
  rows
}
