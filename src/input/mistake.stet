// Something that the planner has to correct. It has no line if it's about the file as a whole.
pub data Mistake { line: Int? = none, message: Text }

pub fn Mistake.describe(self) -> Text {
  if @line is some(line) { "line {line}: {@message}" } else { @message }
}
