// The delays and gains in decoder.csv, as the speakers would play them.
import server/scenarios { run_command, write_file }
import ../main { with_layout }
import ../textbook
import ./reports { report_of }
import ./results { as_written, decoder_rows, number }
import ./rooms { hall, room, square, stands }

test "delays follow the sample rate and the speed of sound" with scenarios {
  (options, expected) = each(
    ("", "0 140 0 280 70"),
    ("--sample-rate 96000", "0 280 0 560 140"),
    ("--speed-of-sound 300", "0 160 0 320 80"),
  )

  with_layout(room, () => {
    expect run_command("room.csv -o out {options}".trim()).exit_code == 0
    expect decoder_rows().map(row => row[1]).join(" ") == expected
  })
}

test "a muted speaker gets zeros, and the others get what they would without it" with scenarios {
  with_layout(room, () => {
    with_muted = run_command("room.csv -o out")
    expect with_muted.exit_code == 0
    var rows = decoder_rows()
    expect rows.remove(2) == ["broken", "0", "0", "0", "0", "0"]

    write_file("room.csv", room.replace("broken,180,0,9,yes\n", ""))
    without = run_command("room.csv -o out")
    expect without.exit_code == 0
    expect decoder_rows() == rows
    expect without.stdout == with_muted.stdout.replace("1 muted", "0 muted")
  })
}

test "a sound keeps its direction, focus and loudness in the real room" with scenarios {
  (option, is_n3d) = each(("", false), ("--normalization n3d", true))
  with_layout(hall(), () => {
    expect run_command("room.csv -o out {option}".trim()).exit_code == 0
    speakers = as_written(hall())
    expect speakers.all(speaker => speaker.gains.size == 16)
    for azimuth in 0..360 by 20 {
      for elevation in -90..=90 by 15 {
        errors = textbook.listen(speakers, F64(azimuth), F64(elevation), is_n3d)
        expect errors.direction < 8.0
        expect errors.spread < 45.0
        expect errors.loudness.abs() < 0.3
      }
    }
  })
}

test "a piece of order 4 plays from the right places" with scenarios {
  with_layout(hall(27), () => {
    expect run_command("room.csv -o out --order 4").exit_code == 0
    speakers = as_written(hall(27))
    expect speakers.all(speaker => speaker.gains.size == 25)
    for azimuth in 0..360 by 20 {
      for elevation in -90..=90 by 15 {
        errors = textbook.listen(speakers, F64(azimuth), F64(elevation))
        expect errors.direction < 8.0
        expect errors.spread < 36.0
        expect errors.loudness.abs() < 0.3
      }
    }
  })
}

// No sound can be off by less than its elevation here, and that averages 90° less one radian.
test "a square does nearly as well as speakers on the horizon can, and no better" with scenarios {
  with_layout(square, () => {
    aim = report_of("room.csv -o out --lowest 0").figures.direction
    expect 32.7 <= aim.mean <= 34.5 and aim.worst >= 90.0

    speakers = as_written(square)
    for tenths in 0..3600 {
      expect textbook.listen(speakers, F64(tenths) / 10.0, 0.0).direction <= 10.0
    }
  })
}

test "a rough ring of eight carries order 3 on the horizon, with all its channels" with scenarios {
  (option, is_n3d) = each(("", false), ("--normalization n3d", true))
  with_layout(stands, () => {
    printed = report_of("room.csv -o out --horizon {option}")
    expect printed.order_line == "Order: 3" and printed.horizon_hint is none
    expect printed.heading == "On the horizon:"
    expect decoder_rows().map(row => row[1]).join(" ") == "140 280 350 280 0 210 420 140"

    speakers = as_written(stands)
    expect speakers.all(speaker => speaker.gains.size == 16)
    heard = List.filled_by(360, at => textbook.listen(speakers, F64(at), 0.0, is_n3d, true))
    expect heard.sum(errors => errors.direction) / 360.0 <= 3.0
    expect heard.sum(errors => errors.spread) / 360.0 <= 28.0
    expect heard.all(errors => errors.loudness.abs() <= 1.0)
  })
}

test "a speaker that's three times as far in one direction has three times the gains"
    with scenarios {
  layout_text = """
    name,x,y,z
    FL,3,2,0
    FR,3,-2,0
    BL,-3,2,0
    BR,-3,-2,0
    FL high,3,2,2
    FR high,3,-2,2
    BL high,-3,2,2
    BR high,-3,-2,2
    FL far,9,6,0
    """

  with_layout(layout_text, () => {
    expect run_command("room.csv -o out --horizon").exit_code == 0
    (near, far) = (decoder_rows()[0], decoder_rows()[8])

    // The distances are rounded to micrometres.
    for column in 2..18 {
      expect number(far[column]).is_near(3.0 * number(near[column]), 1e-6)
    }
  })
}
