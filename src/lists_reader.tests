// Reads the printed lists back, as an installer would.
import ./plan { Plan }
import ./report
import ./wording

// Returns the cells of each row under a heading. No name has two spaces in a row, so those part
// them.
pub fn rows_under(lists: Str, heading: Str) -> List<List<Text>> {
  (_, some(rest)) = lists.cut_text("\n\n{heading}\n") else return []
  rest.cut_text("\n\n").0.lines().map(line => {
    line.split_text("  ").filter(cell => not cell.is_empty()).map(cell => Text(cell.trim()))
  })
}

// Whether the lists warn that the search didn't try everything.
pub fn is_warned_of(plan: Plan) -> Bool { report.text(plan).contains(wording.warning) }
