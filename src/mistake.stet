// A mistake in an input file, which stops the run before anything is estimated. It has no line if
// it's about the file as a whole.
pub data Mistake { line: Int?, message: Text }

pub Mistake is Shown {
  fn text(self) -> Text {
    if @line is some(line) { "line {line}: {@message}" } else { @message }
  }
}
