// These tests run the real main on a simulated machine.
import server/scenarios { CommandResult, run_command }

const room = """
  name,azimuth,elevation,distance,muted
  front,0,0,4,no
  left,115,-20,3,no
  broken,180,0,9,yes
  right,-120,-15,2,no
  top,170,75,3.5,no
  """

fn with_layout(text: Str, scene: fn()) {
  scenarios.run(main, autostart: false, files: [("room.csv", text)], scene)
}

test "the speakers are counted" with scenarios {
  with_layout(room, () => {
    expect run_command("room.csv") == CommandResult { stdout: "Speakers: 4 playing, 1 muted\n" }
  })
}

test "a mistake in the layout is refused, with its line" with scenarios {
  with_layout("name,x,y,z\na,1,0,0\nb,1,left,0\n", () => {
    expect run_command("room.csv")
      == CommandResult { exit_code: 1, stderr: "gains: room.csv: line 3: y must be a number\n" }
  })
}

test "a missing layout is reported" with scenarios {
  with_layout(room, () => {
    expect run_command("hall.csv")
      == CommandResult { exit_code: 2, stderr: "gains: hall.csv: no such file or folder\n" }
  })
}
