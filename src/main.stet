import cli
import io
import system
import ./budget { Budget }
import ./drawing
import ./job { Job }
import ./job_file
import ./plan { Plan }
import ./report

// Draws how to hook up an installation with the adapters in the crate.
data Options {
  job: cli.FileOrDash,   // the devices, distances, crate and wishes, or - for standard input
  out: cli.File?,        // save the SVG drawing here, instead of printing it
  effort: Multiple = 1,  // search up to this many times as long
}

Options is cli.Cli { job as "JOB", out as "-o --out" }

type Multiple = Int where 1 <= it <= 1_000_000

type Failure = bad_input(Text) | output_lost(Text)

// A job that's piped in has no path to compare, so its file is known by what's in it.
fn holds_job(path: Path, job: [u8]) -> Bool {
  stat = io.stat(path) else return false
  not job.is_empty() and stat.kind is :file and stat.size == job.size and io.read(path) == job
}

fn read_job(input: Path?, out: Path?) -> Job {
  bytes = io.reader_or_stdin(input).read_all()
  if out is some(path) and (holds_job(path, bytes) catch e { fail Failure.output_lost("{e}") }) {
    fail Failure.bad_input("the drawing would overwrite the job")
  }

  text = bytes.utf8() else fail Failure.bad_input("the job isn't UTF-8 text")
  job_file.parse(text) catch mistake {
    fail Failure.bad_input("line {mistake.line_number}: {mistake.message}")
  }
}

// The lists go to standard output, unless the drawing does.
fn deliver(plan: Plan, out: Path?) {
  io.save_or_print(out, add => add(drawing.svg(plan)))
  lists = report.text(plan)
  if out is not none {
    io.write_stdout(lists)
  } else if Stderr.write(lists) is :failed(reason) {
    fail io.Error { path: "standard error", reason }
  }
}

// Returns whether every wish was granted.
fn run(options: Options) -> Bool {
  // Nothing is written for a job with no wishes, so an empty sheet never replaces a drawing.
  claim before deliver(drawn, _) { not drawn.hookup.job.wishes.is_empty() }
  claim never uses files except [read_job, deliver]

  out = options.out?.path()
  job = read_job(options.job.path(), out) catch io.Error(e) { fail Failure.bad_input("{e}") }
  if job.wishes.is_empty() { fail Failure.bad_input("the job has no wishes") }
  plan = Plan(job, Budget.usual_times(options.effort))
  deliver(plan, out) catch e { fail Failure.output_lost("{e}") }
  plan.shortfalls.is_empty()
}

fn complain(exit_code: u8, message: Str) -> u8 {
  io.report(exit_code, "hookup: {system.unquoted_line(message)}")
}

fn main() -> u8 {
  options = cli.read<Options>("hookup") catch e { return cli.report(e) }
  is_complete = run(options) catch failure {
    return match failure {
      :bad_input(message) => complain(2, message)
      :output_lost(message) => complain(3, message)
    }
  }

  if is_complete { 0 } else { 1 }
}
