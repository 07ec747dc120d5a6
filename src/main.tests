// These tests run the real main on a simulated machine, to try its command line, its files and its
// exit codes. Those in end_to_end/ use the helpers here to try what it makes of a job, by topic.
import server/scenarios { CommandResult, run_command }
import ./samples { file_of, hall_at, player, repeaters, splitters, vga, wanted }
import ./sheet_reader { Sheet, read_sheet }

pub fn one_screen() -> Text {
  file_of([
    hall_at(6),
    "distance Hall -- Apse: 22.5 m",
    player(),
    wanted("Screen", "Apse"),
    repeaters(3),
    splitters(1),
  ])
}

const small_report = """
  Signal hookup: 1 of 1 wish connected, with 3 cables and 2 adapters

  Cables
    1  HDMI/digital   10 m  Player [HDMI]       -> Repeater #1 [HDMI], by way of Hall
    2  HDMI/digital    9 m  Repeater #1 [HDMI]  -> Repeater #2 [HDMI]
    3  HDMI/digital  9.5 m  Repeater #2 [HDMI]  -> Screen [HDMI]

  Adapters
    Repeater #1  4 m from Hall toward Apse
    Repeater #2  13 m from Hall toward Apse

  Left in the crate
    1 × Repeater
    1 × Splitter 1x2

  """

pub fn with_tool(scene: fn()) {
  scenarios.run(main, autostart: false, files: [("job", one_screen())], scene)
}

pub fn refusal(message: Str) -> CommandResult {
  CommandResult { exit_code: 2, stderr: "hookup: {message}\n" }
}

pub fn run_job(parts: [Text]) -> CommandResult {
  run_command("- -o a.svg", input: parts.join("\n"))
}

pub fn saved_sheet() -> Sheet {
  read_sheet(scenarios.read_file("a.svg") else panic("the drawing wasn't saved"))
}

pub fn expect_lists(parts: [Text], exit_code: u8, lists: Str) {
  with_tool(() => {
    expect run_job(parts) == CommandResult { exit_code, stdout: lists }
  })
}

test "saves or prints the drawing, and lists the cables and adapters" with scenarios {
  with_tool(() => {
    expect run_command("job -o a.svg") == CommandResult { stdout: small_report }
    sheet = scenarios.read_file("a.svg") else panic("the drawing wasn't saved")
    expect sheet.starts_with("<svg ")
    expect run_command("job") == CommandResult { stdout: sheet, stderr: small_report }
  })
}

test "a wish that's left over is listed, and the exit code is 1" with scenarios {
  with_tool(() => {
    ran = run_command("- -o a.svg", input: one_screen() + wanted("Old", "Hall", vga))
    expect ran.exit_code == 1
    expect ran.stdout.starts_with("Signal hookup: 1 of 2 wishes connected")
    expect ran.stdout.contains("\nNot connected\n  Player -> Old (picture): nothing in the crate")
  })
}

test "--effort and --out are taken, and two wishes outweigh an earlier one" with scenarios {
  job = """
    cable HDMI/digital: picture+sound, 10 m
    cable RJ45/HDBaseT: picture+sound, 70 m
    distance Booth -- Hall: 60 m
    device Titles: Booth
      out: HDMI/digital
    device Film: Booth
      out: HDMI/digital
    device Monitor: Hall
      in: HDMI/digital
    device Left: Hall
      in: HDMI/digital
    device Right: Hall
      in: HDMI/digital
    adapter Sender: 1
      in: HDMI/digital
      out: RJ45/HDBaseT
    adapter Receiver: 1
      in: RJ45/HDBaseT
      out: HDMI/digital
    adapter Splitter: 1
      in: HDMI/digital
      out A, B: HDMI/digital
    wish Titles -> Monitor: picture
    wish Film -> Left: picture
    wish Film -> Right: picture
    """

  lists = """
    Signal hookup: 2 of 3 wishes connected, with 5 cables and 3 adapters

    Cables
      1  HDMI/digital  patch  Film [HDMI]      -> Sender [HDMI]
      2  RJ45/HDBaseT   60 m  Sender [RJ45]    -> Receiver [RJ45]
      3  HDMI/digital  patch  Receiver [HDMI]  -> Splitter [HDMI]
      4  HDMI/digital  patch  Splitter [A]     -> Left [HDMI]
      5  HDMI/digital  patch  Splitter [B]     -> Right [HDMI]

    Adapters
      Sender    Booth
      Receiver  Hall
      Splitter  Hall

    Not connected
      Titles -> Monitor (picture): the crate is short of 1 × Sender and 1 × Receiver

    """

  with_tool(() => {
    scenarios.write_file("job.txt", job)
    expect run_command("job.txt --effort 2 --out a.svg")
      == CommandResult { exit_code: 1, stdout: lists }
    expect saved_sheet().lines.count(line => not line.is_dashed) == 5
  })
}

test "a job that can't be read exits with 2" with scenarios {
  with_tool(() => {
    expect run_command("x") == refusal("\"x\": no such file or folder")
    expect run_command("-", input: "\nwish A -> B: sound")
      == refusal("line 2: there's no device called `A`")
    scenarios.write_file("latin", [u8(0xe9)])
    expect run_command("latin") == refusal("the job isn't UTF-8 text")
    expect run_command("job --effort 0").exit_code == 2
  })
}

test "the drawing never overwrites the job" with scenarios {
  with_tool(() => {
    expect run_command("job -o ./job") == refusal("the drawing would overwrite the job")
    expect scenarios.read_file("job") == one_screen()
  })
}

test "the drawing never overwrites a job that comes in on standard input" with scenarios {
  with_tool(() => {
    expect run_command("- -o job", input: one_screen())
      == refusal("the drawing would overwrite the job")
    expect scenarios.read_file("job") == one_screen()
  })
}

test "the drawing never overwrites an exact copy of the job" with scenarios {
  with_tool(() => {
    scenarios.write_file("copy", one_screen())
    expect run_command("job -o copy") == refusal("the drawing would overwrite the job")
    expect scenarios.read_file("copy") == one_screen()
  })
}

test "a job with no wishes is refused, and the old drawing stays" with scenarios {
  job = each("", one_screen().cut_text("wish ").0)
  with_tool(() => {
    scenarios.write_file("a.svg", "the old drawing")
    expect run_command("- -o a.svg", input: job) == refusal("the job has no wishes")
    expect run_command("-", input: job) == refusal("the job has no wishes")
    expect scenarios.read_file("a.svg") == "the old drawing"
  })
}

test "a drawing that can't be saved exits with 3, and no lists are printed" with scenarios {
  with_tool(() => {
    ran = run_command("job -o nowhere/a.svg")
    expect ran.exit_code == 3 and ran.stdout == ""
  })
}
