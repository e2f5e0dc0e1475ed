// The order of a layout's rows changes no gain and no figure.
import random
import server/scenarios { run_command, write_file }
import ../main { with_layout }
import ../rigs
import ../sphere
import ./results { decoder_rows }
import ./rooms { anywhere, flat_room, polar, shuffled }

test "a layout that's listed backwards gets the same gains and the same report" with scenarios {
  azimuths: List<Int> = [-116, -65, -171, -53, -124, 35]
  with_layout(flat_room(azimuths), () => {
    forwards = run_command("room.csv -o out")
    rows = decoder_rows()
    write_file("room.csv", flat_room(azimuths.reversed()))
    expect run_command("room.csv -o out") == forwards
    expect decoder_rows() == rows.reversed()
  })
}

fn expect_same_results(rows: [Text], reordered: [Text], options: Str) {
  with_layout(polar(rows), () => {
    listed = run_command("room.csv -o out {options}")
    expect listed.exit_code == 0
    feeds = decoder_rows()

    write_file("room.csv", polar(reordered))
    expect run_command("room.csv -o out {options}") == listed
    expect decoder_rows().sorted() == feeds.sorted()
  })
}

test "in any room, the order of the rows changes no gain and no figure" (seed: u32) with scenarios {
  var rng = random.new(seed), rows = List<Text>()
  for at, speaker in rigs.planned(edit rng) {
    rows.push("s{at},{sphere.azimuth(speaker).round()},{sphere.elevation(speaker).round()},3,no")
  }

  options = "--lowest={-45 * rng.below(3)}"
  expect_same_results(rows, shuffled(rows, edit rng), options)
}

test "on the horizon, the order of the rows changes no gain and no figure" (seed: u32)
    with scenarios {
  set_time_limit(120s)
  var rng = random.new(seed)
  rows = anywhere(edit rng)
  options = "--horizon --order {rng.below(4)}"
  expect_same_results(rows, shuffled(rows, edit rng), options)
}
