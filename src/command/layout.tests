// What the command makes of the layout's text, and of its mistakes.
import server/scenarios { CommandResult, read_file, run_command }
import ../main { with_layout }
import ./reports { stereo_report }
import ./results { expect_old_results, number, write_old_results }
import ./rooms { room }

test "spaces around the cells are dropped, and the new row has none" with scenarios {
  (layout_text, muted, new_row) = each(
    (
      "name,\tazimuth,\televation,\tdistance\nL,\t30,\t0,\t3\nR,\t-30,\t0,\t3\n",
      0,
      "extra,180,0,3\n",
    ),
    (
      "name\u{a0}\tazimuth\televation\tdistance\tmuted\tnote\nL \t30\t0\t3\t\t \"left, high\"\nold L\t30\t0\t3\tyes\t\nR\t -30\t0\t3\t\tyes\n",
      1,
      "extra\t180\t0\t3\tno\t\n",
    ),
  )

  with_layout(layout_text, () => {
    expect run_command("room.csv --out out") == stereo_report(muted)

    expect read_file("out/with-spot.csv") == "{layout_text}{new_row}"
  })
}

test "a mistake in the layout is refused, with its line" with scenarios {
  with_layout("name,x,y,z\na,1,0,0\nb,1,left,0\n", () => {
    expect run_command("room.csv -o out")
      == CommandResult { exit_code: 1, stderr: "gains: room.csv: line 3: y must be a number\n" }
  })
}

test "a line break in a cell is refused, and the earlier results are left alone" with scenarios {
  layout_text = each(
    """
      name,azimuth,elevation,distance,note
      FL,45,0,3,on the truss
      FR,-45,0,3,"
      BL,135,0,3,"
      BR,-135,0,3,floor
      """,
    "name;x;y;z\r\nL;2;1;0\r\n\"R\r\n\";2;-1;0\r\n",
  )

  with_layout(layout_text, () => {
    write_old_results()
    reason = "a quote isn't closed on this line, and a cell can't hold a line break"
    expect run_command("room.csv --out out")
      == CommandResult { exit_code: 1, stderr: "gains: room.csv: line 3: {reason}\n" }
    expect_old_results()
  })
}

test "a ditto mark after a space is refused, with its line" with scenarios {
  layout_text = """
    name, azimuth, elevation, distance, note
    FL, 45, 0, 3, on the truss
    FR, -45, 0, 3, "
    BL, 135, 0, 3, "
    BR, -135, 0, 3, floor
    """

  with_layout("{layout_text}\n", () => {
    reason = "a quote isn't closed on this line, and a cell can't hold a line break"
    expect run_command("room.csv --out out")
      == CommandResult { exit_code: 1, stderr: "gains: room.csv: line 3: {reason}\n" }
  })
}

test "a missing layout is reported" with scenarios {
  with_layout(room, () => {
    expect run_command("hall.csv -o out")
      == CommandResult { exit_code: 2, stderr: "gains: hall.csv: no such file or folder\n" }
  })
}
