import cli
import io
import system
import ./job_file
import ./plan { Plan }
import ./report
import ./search { Budget }

// Works out how to hook up an installation with the adapters in the crate.
data Options {
  job: cli.FileOrDash,   // the devices, distances, crate and wishes, or - for standard input
  effort: Multiple = 1,  // search up to this many times as long
}

Options is cli.Cli { job as "JOB" }

type Multiple = Int where 1 <= it <= 1_000_000

const exit_incomplete: u8 = 1
const exit_bad_input: u8 = 2
const exit_output_lost: u8 = 3

fn complain(exit_code: u8, message: Str) -> u8 {
  io.report(exit_code, "hookup: {system.unquoted_line(message)}")
}

fn main() -> u8 {
  options = cli.read<Options>("hookup") catch e { return cli.report(e) }
  bytes = io.reader_or_stdin(options.job.path()).read_all() catch e {
    return complain(exit_bad_input, "{e}")
  }

  text = bytes.utf8() else return complain(exit_bad_input, "the job isn't UTF-8 text")
  job = job_file.parse(text) catch mistake {
    return complain(exit_bad_input, "line {mistake.line_number}: {mistake.message}")
  }

  plan = Plan(job, Budget.usual_times(options.effort))
  io.write_stdout(report.text(plan)) catch e { return complain(exit_output_lost, "{e}") }
  if plan.shortfalls.is_empty() { 0 } else { exit_incomplete }
}
