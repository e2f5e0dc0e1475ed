// What the command makes of the layout's text, and of its mistakes.
import server/scenarios { CommandResult, read_file, run_command }
import ../main { with_layout }
import ./reports { stereo_report, success }
import ./results { expect_old_results, write_old_results }
import ./rooms { polar, room }

test "spaces around the cells are dropped, and the new row has none" with scenarios {
  (layout_text, muted, new_row) = each(
    (
      "name,\tazimuth,\televation,\tdistance\nL,\t30,\t0,\t3\nR,\t-30,\t0,\t3\n",
      0,
      "extra,180,0,3\n",
    ),
    (
      "name\u{a0}\tazimuth\televation\tdistance\tmuted\tnote\nL \t30\t0\t3\t\t \"left, high\"\nold L\t30\t0\t3\tyes\t\nR\t -30\t0\t3\t\tyes\n",
      1,
      "extra\t180\t0\t3\tno\t\n",
    ),
  )

  with_layout(layout_text, () => {
    expect run_command("room.csv --out out") == stereo_report(muted)

    expect read_file("out/with-spot.csv") == "{layout_text}{new_row}"
  })
}

test "a layout with bars, blank lines and spaces inside its quotes is read" with scenarios {
  layout_text = "   \nname|azimuth|elevation|distance|\" muted \"\n#1|20|40|2,5|0\n \t \n\" #2 \"|-60|10|4|FALSE\n#3|150|0|9|True\n"
  with_layout(layout_text, () => {
    expect run_command("room.csv --out out --order 2 --lowest -10") == success([
      "Speakers: 2 playing, 1 muted",
      "Order: lowered from 2 to 0, as there are too few speakers. Order 1 needs 4.",
      "From elevation -10° up:",
      "  Direction: off by 75.2° on average, 158.8° at worst",
      "  Focus: spread over 38.0° on average, 38.0° at worst (order 0's ideal is 90.0°)",
      "  Loudness: within 0.00 dB",
      "  Coverage: 1% good, 4% fair, 95% poor",
      "  Weak at azimuth 154°, elevation -10°: off by 158.8°, spread over 38.0°",
      "Best spot for one more speaker: azimuth 164°, elevation -10°",
      "With it:",
      "  Direction: off by 66.8° on average, 132.9° at worst",
      "  Focus: spread over 75.2° on average, 75.2° at worst (order 0's ideal is 90.0°)",
      "  Loudness: within 0.00 dB",
      "  Coverage: 1% good, 4% fair, 95% poor",
    ])
  })
}

test "a mistake in the layout is refused, and the message says where it is" with scenarios {
  (layout_text, reason): (Text, Str) = each(
    ("name,x,y,z\na,1,0,0\nb,1,left,0\n", "line 3: y must be a number"),
    (
      "name,azimuth,elevation,distance,mute\nL,30,0,3,no\nR,-30,0,3,yes\n",
      `the header has an unexpected column, "mute"`,
    ),
    (
      "name,azimuth,elevation,distance\nL,30,0,3\n\n\" L \",-30,0,3\n",
      "line 4: another speaker is named L",
    ),
    (
      polar(["L,30,0,3,no", "spare,0,0,0.009,yes"]),
      "line 3: the speaker must be from 0.01 to 10000 metres from the listener",
    ),
  )

  with_layout(layout_text, () => {
    expect run_command("room.csv -o out")
      == CommandResult { exit_code: 1, stderr: "gains: room.csv: {reason}\n" }
  })
}

test "a line break in a cell is refused, and the earlier results are left alone" with scenarios {
  layout_text = each(
    """
      name,azimuth,elevation,distance,note
      FL,45,0,3,on the truss
      FR,-45,0,3,"
      BL,135,0,3,"
      BR,-135,0,3,floor
      """,
    "name;x;y;z\r\nL;2;1;0\r\n\"R\r\n\";2;-1;0\r\n",
  )

  with_layout(layout_text, () => {
    write_old_results()
    reason = "a quote isn't closed on this line, and a cell can't hold a line break"
    expect run_command("room.csv --out out")
      == CommandResult { exit_code: 1, stderr: "gains: room.csv: line 3: {reason}\n" }
    expect_old_results()
  })
}

test "a ditto mark after a space is refused, with its line" with scenarios {
  layout_text = """
    name, azimuth, elevation, distance, note
    FL, 45, 0, 3, on the truss
    FR, -45, 0, 3, "
    BL, 135, 0, 3, "
    BR, -135, 0, 3, floor
    """

  with_layout("{layout_text}\n", () => {
    reason = "a quote isn't closed on this line, and a cell can't hold a line break"
    expect run_command("room.csv --out out")
      == CommandResult { exit_code: 1, stderr: "gains: room.csv: line 3: {reason}\n" }
  })
}

test "a missing layout is reported" with scenarios {
  with_layout(room, () => {
    expect run_command("hall.csv -o out")
      == CommandResult { exit_code: 2, stderr: "gains: hall.csv: no such file or folder\n" }
  })
}
