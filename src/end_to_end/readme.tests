// README.md's first job runs as it's shown.
import server/scenarios
import ../main { expect_lists }

const readme: Str = embed "../../README.md"
const small: Str = embed "../../examples/small.txt"

test "README.md shows examples/small.txt, and all that it prints" with scenarios {
  [_, job, _, _, _, lists, _] = readme.split_text("```\n").list()
    else panic("README.md fences the job, the commands and the lists")
  expect job == small
  expect_lists([Text(job)], 1, lists)
}
