// Whatever a job says, it's refused or it gets a drawing, and the program never crashes.
import ./budget { Budget }
import ./drawing
import ./job_file
import ./main { one_screen }
import ./plan { Plan }
import ./report
import ./small_job

test "a damaged job is refused or solved" (position: u16, new_byte: u8?) {
  var bytes = one_screen().into_bytes()
  index = Int(position) % bytes.size
  if new_byte is some(byte) { bytes[index] = byte } else { bytes.truncate(index) }
  text = bytes.utf8_lossy()
  job = job_file.parse(text) catch mistake {
    expect 1 <= mistake.line_number <= text.lines().size
    return
  }

  plan = Plan(job, Budget { steps: 100_000, idle_rounds: 10 })
  expect report.text(plan).contains(" connected, with ")
}

// The search, install and the reasons would each stop the program if they disagreed.
test "a valid job always gets a drawing, however little the search may try" (
  seed: u32,
  rounds: u8,
) {
  job = small_job.crowded(seed).job()
  budget = Budget { steps: 50_000, idle_rounds: rounds % 8, catalog_room: each(0, 20) }
  plan = Plan(job, budget)
  expect drawing.svg(plan).ends_with("</svg>\n") and report.text(plan).contains(" connected, with ")
}
