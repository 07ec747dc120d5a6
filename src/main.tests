// These tests run the real main on a simulated machine.
import server/scenarios { CommandResult, run_command }
import ./samples { file_of, hall_at, player, repeaters, splitters, vga, wanted }

fn small_job() -> Text {
  file_of([
    hall_at(6),
    "distance Hall -- Apse: 22.5 m",
    player(),
    wanted("Screen", "Apse"),
    repeaters(3),
    splitters(1),
  ])
}

const small_report = """
  Signal hookup: 1 of 1 wish connected, with 3 cables and 2 adapters

  Cables
    1  HDMI/digital   10 m  Player [HDMI]    -> Repeater #1 [HDMI], by way of Hall
    2  HDMI/digital    9 m  Repeater #1 [1]  -> Repeater #2 [HDMI]
    3  HDMI/digital  9.5 m  Repeater #2 [1]  -> Screen [HDMI]

  Adapters
    Repeater #1  4 m from Hall toward Apse
    Repeater #2  13 m from Hall toward Apse

  Left in the crate
    1 × Repeater
    1 × Splitter 1x2

  """

fn with_tool(scene: fn()) {
  scenarios.run(main, autostart: false, files: [("job", small_job())], scene)
}

fn refusal(message: Str) -> CommandResult {
  CommandResult { exit_code: 2, stderr: "hookup: {message}\n" }
}

test "saves or prints the drawing, and lists the cables and adapters" with scenarios {
  with_tool(() => {
    expect run_command("job -o a.svg") == CommandResult { stdout: small_report }
    sheet = scenarios.read_file("a.svg") else panic("the drawing wasn't saved")
    expect sheet.starts_with("<svg ")
    expect run_command("job") == CommandResult { stdout: sheet, stderr: small_report }
  })
}

test "a wish that's left over is listed, and the exit code is 1" with scenarios {
  with_tool(() => {
    ran = run_command("- -o a.svg", input: small_job() + wanted("Old", "Hall", vga))
    expect ran.exit_code == 1
    expect ran.stdout.starts_with("Signal hookup: 1 of 2 wishes connected")
    expect ran.stdout.contains("\nNot connected\n  Player -> Old (picture): nothing in the crate")
  })
}

test "a job that can't be read exits with 2" with scenarios {
  with_tool(() => {
    expect run_command("x") == refusal("\"x\": no such file or folder")
    expect run_command("-", input: "\nwish A -> B: sound")
      == refusal("line 2: there's no device called `A`")
    scenarios.write_file("latin", [u8(0xe9)])
    expect run_command("latin") == refusal("the job isn't UTF-8 text")
    expect run_command("job --effort 0").exit_code == 2
  })
}

test "the drawing never overwrites the job" with scenarios {
  with_tool(() => {
    expect run_command("job -o ./job") == refusal("the drawing would overwrite the job")
    expect scenarios.read_file("job") == small_job()
  })
}

test "a drawing that can't be saved exits with 3" with scenarios {
  with_tool(() => { expect run_command("job -o nowhere/a.svg").exit_code == 3 })
}

test "a damaged job is refused or solved" (position: u16, new_byte: u8?) {
  var bytes = small_job().into_bytes()
  index = Int(position) % bytes.size
  if new_byte is some(byte) { bytes[index] = byte } else { bytes.truncate(index) }
  text = bytes.utf8_lossy()
  job = job_file.parse(text) catch mistake {
    expect 1 <= mistake.line_number <= text.lines().size
    return
  }

  plan = Plan(job, Budget { steps: 100_000, idle_rounds: 10 })
  expect report.text(plan).contains(" connected, with ")
}

const pavilion: Str = embed "../examples/pavilion.txt"

test "the example pavilion connects all but its garden projector" {
  plan = Plan(job_file.parse(pavilion), Budget { ..Budget.usual_times(1), idle_rounds: 1000 })
  expect report.summary(plan) == "8 of 9 wishes connected, with 18 cables and 10 adapters"
  expect plan.shortfalls.map(each => plan.hookup.job.describe(each.wish))
    == ["Film player -> Garden projector (picture)"]
  expect plan.is_settled
}

test "the adapters that the example is said to be short of would complete it" {
  topped_up =
    pavilion.replace("HDMI splitter: 1", "HDMI splitter: 2").replace("repeater: 2", "repeater: 3")
  budget = Budget { ..Budget.usual_times(1), idle_rounds: 1000 }
  expect Plan(job_file.parse(pavilion), budget).shortfalls[0].reason
    == "the crate is short of 1 × HDMI splitter and 1 × HDMI repeater"
  expect Plan(job_file.parse(topped_up), budget).shortfalls == []
}
