// Mistakes in the input. They're gathered, so that one run shows a librarian many of them.

// A mistake in a line or a row, from code that doesn't know where that is.
pub data Mistake { message: Text }

pub data Problem { file: Text, line: Int?, message: Text }

pub Problem is Shown {
  fn text(self) -> Text {
    if @line is some(line) { "{@file}:{line}: {@message}" } else { "{@file}: {@message}" }
  }
}

// The input can't be used until these are mended.
pub data BadInput { problems: List<Problem> }

pub fn fail_if_any(take problems: List<Problem>) {
  if not problems.is_empty() { fail BadInput { problems } }
}
