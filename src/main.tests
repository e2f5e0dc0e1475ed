// These tests are about saving the results, and some call main's `save` directly. The command's
// other subjects each have a file in command/.
import server/scenarios { CommandResult, check_concurrent, read_file, run_command, write_file }
import ./command/results { old_results }
import ./command/rooms { pair, room }

// Runs `scene` on a simulated machine that has the real main, and `text` in room.csv.
pub fn with_layout(text: Str, scene: fn()) {
  scenarios.run(main, autostart: false, files: [("room.csv", text)], scene)
}

test "the layout is never overwritten" with scenarios {
  path = each("out/decoder.csv", "out/map.svg", "out/with-spot.csv")
  with_layout(room, () => {
    write_file(path, room)
    expect run_command("{path} -o out")
      == CommandResult { exit_code: 2, stderr: "gains: the results would overwrite the layout\n" }
    expect read_file(path) == room
  })
}

test "with-spot.csv is refused as the layout for its own folder, and no result changes"
    with scenarios {
  with_layout(room, () => {
    expect run_command("room.csv -o out --order 0").exit_code == 0
    paths = ["out/decoder.csv", "out/map.svg", "out/with-spot.csv"]
    before = paths.map(path => read_file(path))
    expect run_command("out/with-spot.csv -o out --order 0").exit_code == 2
    expect paths.map(path => read_file(path)) == before
  })
}

test "a folder that ends in /. is written to, and its with-spot.csv is safe" with scenarios {
  layout_text = "name;\tazimuth;\televation;\tdistance\u{a0};\tnote\r\n \"L\" ;\t40;\t0;\t3;\t\"left; high\" \r\nR;\t-20;\t30;\t4,25;\t\r\n"
  with_layout(layout_text, () => {
    write_file("plain.csv", "name,azimuth,elevation,distance\nL,40,0,3\nR,-20,30,4.25\n")
    options = "--horizon --order 0"
    first = run_command("room.csv --out one/. {options}")
    expect first.exit_code == 0 and first == run_command("plain.csv --out plain {options}")

    expect run_command("one/with-spot.csv --out one/. {options}")
      == CommandResult { exit_code: 2, stderr: "gains: the results would overwrite the layout\n" }
    expect read_file("one/with-spot.csv") == "{layout_text}extra;-177;0;4,25;\r\n"

    second = run_command("one/with-spot.csv --out two/. {options}")
    expect second.exit_code == 0
    expect second == run_command("plain/with-spot.csv --out again {options}")
  })
}

test "with-spot.csv replaces an earlier file" with scenarios {
  with_layout(pair, () => {
    write_file("out/with-spot.csv", room)
    expect run_command("room.csv -o out").exit_code == 0
    expect read_file("out/with-spot.csv") == "{pair}\nextra,-2.236067977,0,0\n"
  })
}

test "a with-spot.csv that can't be replaced is reported, and the earlier results are left alone"
    with scenarios {
  with_layout(pair, () => {
    write_file("out/decoder.csv", "old decoder")
    write_file("out/map.svg", "old map")
    write_file("out/with-spot.csv/kept", "mine")
    result = run_command("room.csv -o out")
    expect result.exit_code == 3 and result.stdout == ""
    expect result.stderr.starts_with("gains: out/with-spot.csv: ")
    expect read_file("out/decoder.csv") == "old decoder"
    expect read_file("out/map.svg") == "old map"
    expect read_file("out/with-spot.csv/kept") == "mine"
  })
}

test "two runs into one folder act as if one ran after the other" with scenarios {
  set_time_limit(120s)
  with_layout(room, () => {
    write_file("pair.csv", pair)
    check_concurrent("pair.csv -o out", "room.csv -o out --order 0")
  })
}

// This runs only the saving, which is quick enough for every fault to be tried.
fn save_new_results() -> u8 {
  results = Results {
    decoder_csv: "new decoder",
    map_svg: "new map",
    with_spot_csv: "new layout",
    report: [],
  }

  save(results, "out", "room.csv") catch _ { return cannot_write }
  0
}

test "whatever fails, the decoder is whole, and the results beside it are its own" with scenarios {
  files = [("room.csv", room)] + old_results
  scenarios.run(save_new_results, autostart: false, files: files.map(x => (x.0, x.1.bytes)), () => {
    exit_code = simulate(() => run_command("").exit_code)
    (decoder_csv, map_svg) = (read_file("out/decoder.csv"), read_file("out/map.svg"))
    expect decoder_csv == "old decoder" or decoder_csv == "new decoder"
    expect map_svg is none or map_svg == decoder_csv?.replace("decoder", "map")
    if exit_code == 0 { expect map_svg == "new map" }

    with_spot_csv = read_file("out/with-spot.csv")
    expect with_spot_csv is none or with_spot_csv == decoder_csv?.replace("decoder", "layout")
    if exit_code == 0 { expect with_spot_csv == "new layout" }
  })
}

// This runs only the saving, which is quick enough for every spelling to be tried.
fn save_to_named_folder() -> u8 {
  [folder] = Env.args() else return cannot_start
  results = Results { decoder_csv: "decoder", map_svg: "map", with_spot_csv: "layout", report: [] }
  save(results, folder, "room.csv") catch _ { return cannot_write }
  0
}

test "however a folder is spelled, it gets the results, whether or not it exists" with scenarios {
  start = each("", "./", "././", "there/../")
  (middle, end) = (each("/", "//", "/./"), each("", "/", "/.", "/./", "/./.", "//."))
  files = [("room.csv", room), (each("there/other", "a/b/map.svg"), "old"), ("there/kept", "old")]
  scenarios.run(
    save_to_named_folder,
    autostart: false,
    files: files.map(x => (x.0, x.1.bytes)),
    () => {
      expect run_command("{start}a{middle}b{end}").exit_code == 0
      expect read_file("a/b/decoder.csv") == "decoder"
      expect read_file("a/b/map.svg") == "map"
      expect read_file("a/b/with-spot.csv") == "layout"
    },
  )
}

test "a folder that can't be made is reported" with scenarios {
  with_layout(room, () => {
    expect run_command("room.csv -o room.csv")
      == CommandResult { exit_code: 3, stderr: "gains: room.csv: it isn't a folder\n" }
  })
}
