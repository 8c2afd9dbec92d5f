// Why a plan can't be checked. `line` is none if no one line of the plan is at fault, as when
// something is missing, the grid is too large, or an option such as `--metres` can't be obeyed.
pub data Mistake { line: Int?, message: Text }
