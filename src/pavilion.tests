// Plans the example, examples/pavilion.txt.
import ./budget { Budget }
import ./job_file
import ./plan { Plan }
import ./report
import ./samples { pavilion }

test "the example pavilion connects all but its garden projector" {
  plan = Plan(job_file.parse(pavilion), Budget { ..Budget.usual_times(1), idle_rounds: 1000 })
  expect report.summary(plan) == "8 of 9 wishes connected, with 18 cables and 10 adapters"
  expect plan.shortfalls.map(each => plan.hookup.job.describe(each.wish))
    == ["Film player -> Garden projector (picture)"]
  expect plan.is_settled
}

test "the adapters that the example is said to be short of would complete it" {
  topped_up =
    pavilion.replace("HDMI splitter: 1", "HDMI splitter: 2").replace("repeater: 2", "repeater: 3")
  budget = Budget { ..Budget.usual_times(1), idle_rounds: 1000 }
  expect Plan(job_file.parse(pavilion), budget).shortfalls[0].reason
    == "the crate is short of 1 × HDMI splitter and 1 × HDMI repeater"
  expect Plan(job_file.parse(topped_up), budget).shortfalls == []
}

const plenty = """
  stock HDMI/digital: 20 × 1 m, 20 × 2 m, 20 × 5 m, 20 × 10 m
  stock RJ45/HDBaseT: 20 × 5 m, 20 × 20 m, 20 × 40 m, 20 × 70 m
  stock VGA/analog: 20 × 2 m, 20 × 5 m, 20 × 10 m, 20 × 15 m
  stock RCA/line: 20 × 0.5 m, 20 × 1 m, 20 × 3 m, 20 × 5 m
  stock XLR/balanced: 20 × 1 m, 20 × 10 m, 20 × 30 m, 20 × 80 m
  """

test "plenty of cables leave the example as it was, and as settled" {
  set_time_limit(120s)
  plan =
    Plan(job_file.parse(pavilion + plenty), Budget { ..Budget.usual_times(1), idle_rounds: 1000 })
  expect report.summary(plan) == "8 of 9 wishes connected, with 18 cables and 10 adapters"
  expect plan.is_settled
  expect plan.shortfalls[0].reason
    == "the crate is short of 1 × HDMI splitter and 1 × HDMI repeater"
}
