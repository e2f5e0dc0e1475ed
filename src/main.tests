// These tests run the real main on a simulated machine.
import server/scenarios { CommandResult, run_command }

const room = """
  name,azimuth,elevation,distance,muted
  front,0,0,4,no
  left,115,-20,3,no
  broken,180,0,9,yes
  right,-120,-15,2,no
  top,170,75,3.5,no
  """

fn with_layout(text: Str, scene: fn()) {
  scenarios.run(main, autostart: false, files: [("room.csv", text)], scene)
}

test "too few speakers lower the order, and the command says so" with scenarios {
  with_layout(room, () => {
    result = run_command("room.csv --order 3")
    expect result.exit_code == 0
    expect result.stdout.lines()[..2] == [
      "Speakers: 4 playing, 1 muted",
      "Order: lowered from 3 to 1, as there are too few speakers. Order 2 needs 9.",
    ]
  })
}

test "enough speakers keep the order" with scenarios {
  with_layout(room, () => {
    expect run_command("room.csv --order 1").stdout.lines()[1] == "Order: 1"
  })
}

test "a mistake in the layout is refused, with its line" with scenarios {
  with_layout("name,x,y,z\na,1,0,0\nb,1,left,0\n", () => {
    expect run_command("room.csv")
      == CommandResult { exit_code: 1, stderr: "gains: room.csv: line 3: y must be a number\n" }
  })
}

test "a missing layout is reported" with scenarios {
  with_layout(room, () => {
    expect run_command("hall.csv")
      == CommandResult { exit_code: 2, stderr: "gains: hall.csv: no such file or folder\n" }
  })
}
