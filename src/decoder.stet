// Turns a mix into what the sound system needs: a delay and a row of gains for each real speaker.
import csv
import ./delays { Timing }
import ./harmonics
import ./layout { Distance, Speaker, are_playing, playing_before }
import ./mixing { Mix }

// How the piece's channels are weighted.
pub type Normalization = sn3d | n3d

pub type Gain = Decimal(9)

// `delay` is in samples, and there's a gain for each channel.
pub data Feed { name: Text, delay: Int, gains: List<Gain> }

pub fn feeds(
  speakers: [Speaker],
  mix: Mix,
  timing: Timing,
  normalization: Normalization,
) -> List<Feed> {
  require speakers.any(speaker => not speaker.is_muted)
  proved require are_playing(mix.speakers, speakers)

  claim result.size == speakers.size
  claim every at, feed in result { feed.name == speakers[at].name and feed.delay >= 0 }
  claim every at, feed in result {
    if speakers[at].is_muted { feed.delay == 0 and feed.gains.all(gain => gain == 0) }
  }

  // Every feed has a gain for each channel, and a speaker that plays gets its own row of the mix.
  claim every feed in result { feed.gains.size == (mix.order + 1) * (mix.order + 1) }
  claim every at, speaker in speakers {
    speaker.is_muted
      or result[at].gains == real_gains(
        mix.row(playing_before(speakers, at)),
        speaker.distance,
        delays.farthest(speakers),
        normalization,
      )
  }

  // The farthest speaker that plays has no delay, and every other's sound arrives with its sound.
  claim every far, speaker in speakers {
    if is_farthest(speaker, speakers) {
      result[far].delay == 0 and every at, other in speakers {
        other.is_muted
          or delays.arrives_with(result[at].delay, other.distance, speaker.distance, timing)
      }
    }
  }

  farthest = delays.farthest(speakers)
  var made = List<Feed>(), row = 0
  for done, speaker in speakers {
    invariant made.size == done and row == playing_before(speakers, done)
    invariant every at, feed in made {
      speakers[at].is_muted
        or delays.arrives_with(feed.delay, speakers[at].distance, farthest, timing)
    }

    if speaker.is_muted {
      silence = List.filled(harmonics.channel_count(mix.order), Gain.units(0))
      made.push(Feed { name: speaker.name, delay: 0, gains: silence })
    } else {
      delay = delays.delay(speaker.distance, farthest, timing)
      gains = real_gains(mix.row(row), speaker.distance, farthest, normalization)
      made.push(Feed { name: speaker.name, delay, gains })
      row += 1
    }
  }

  made
}

spec fn is_farthest(speaker: Speaker, speakers: [Speaker]) -> Bool {
  not speaker.is_muted
    and every other in speakers { other.is_muted or other.distance <= speaker.distance }
}

// Sound falls off with distance, so a nearer speaker is turned down to match the farthest.
fn real_gains(
  row: [F64],
  distance: Distance,
  farthest: Distance,
  normalization: Normalization,
) -> List<Gain> {
  trim = F64(distance.units) / F64(farthest.units)
  List.filled_by(row.size, channel => {
    to_n3d = match normalization {
      :sn3d => F64(2 * harmonics.degree(channel) + 1).sqrt()
      :n3d => 1.0
    }

    Gain.from_float(row[channel] * trim * to_n3d, :half_even)
      else panic("a mix that keeps the loudness has small gains")
  })
}

// The delays and the matrix share a file, so that they can't come from different runs.
pub fn to_csv(all: [Feed], channel_count: Size) -> Text {
  claim reads_as(result, all, channel_count)

  rows = [heading(channel_count)] + all.map(feed => cells(feed))
  write(rows)
}

// Whether `text` is CSV that has a heading, then a row for each of these feeds, and nothing else.
pub spec fn reads_as(text: [u8], all: [Feed], channel_count: Int) -> Bool {
  rows = csv.table_of(text, ',')
  rows.size == 1 + all.size
    and rows[0].size == 2 + channel_count
    and rows[0][0] == "name"
    and rows[0][1] == "delay_samples"
    and (every channel in 0..channel_count { rows[0][2 + channel] == "acn{channel}" })
    and every at, feed in all {
      row = rows[1 + at]
      row.size == 2 + feed.gains.size
        and row[0] == feed.name
        and row[1] == "{feed.delay}"
        and every channel, gain in feed.gains { row[2 + channel] == gain_text(gain) }
    }
}

fn heading(channel_count: Size) -> List<Text> {
  claim result.size == 2 + channel_count and result[0] == "name" and result[1] == "delay_samples"
  claim every channel in 0..channel_count { result[2 + channel] == "acn{channel}" }

  first: List<Text> = ["name", "delay_samples"]
  first + List.filled_by(channel_count, channel => "acn{channel}")
}

fn cells(feed: Feed) -> List<Text> {
  claim result.size == 2 + feed.gains.size
    and result[0] == feed.name
    and result[1] == "{feed.delay}"
  claim every channel, gain in feed.gains { result[2 + channel] == gain_text(gain) }

  first: List<Text> = [feed.name, "{feed.delay}"]
  first + feed.gains.map(gain => gain_text(gain))
}

fn gain_text(gain: Gain) -> Text {
  claim if gain == 0 { result == "0" }

  gain.text().without_trailing_zeros()
}

fn write(rows: [List<Text>]) -> Text {
  proved require every row in rows { not row.is_empty() }

  claim csv.table_of(result, ',').size == rows.size
  claim every at, row in rows {
    csv.table_of(result, ',')[at].size == row.size
      and every column, cell in row { csv.table_of(result, ',')[at][column] == cell }
  }

  var writer = csv.Writer.for_programs(',', line_ending: :lf)
  for done, row in rows {
    // The text so far is a line for each row that's done.
    invariant csv.is_written_table(writer.pending_text(), rows[..done], ',', false)

    spec before = writer.pending_text()
    writer.write_row(row)
    proof csv.written_table_grows(writer.pending_text(), before, rows, done, writer)
  }

  proof csv.written_table_reads_back(writer.pending_text(), rows, ',', false)
  writer.take_text()
}
