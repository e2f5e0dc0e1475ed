// The options that the command refuses.
import server/scenarios { CommandResult, read_file, run_command }
import ../main { with_layout }
import ./results { expect_old_results, write_old_results }
import ./rooms { room, square }

test "an option that's out of range is refused" with scenarios {
  option = each("--order=-1", "--sample-rate 0", "--speed-of-sound 0", "--lowest 1", "--order 1.5")
  with_layout(room, () => {
    expect run_command("room.csv -o out {option}").exit_code == 2
    expect read_file("out/decoder.csv") is none
  })
}

test "--horizon with any --lowest is refused, and the earlier results are left alone"
    with scenarios {
  lowest = "--lowest {each("0", "-90", "-20", "5", "low")}"
  options: Text = each("--horizon {lowest}", "{lowest} --horizon")
  with_layout(square, () => {
    write_old_results()
    stderr = "gains: --horizon and --lowest can't be used together (see --help)\n"
    expect run_command("room.csv --out out {options}") == CommandResult { exit_code: 2, stderr }
    expect_old_results()
  })
}
