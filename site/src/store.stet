// The quiz that's open, and what follows from it.
import ./example { example_quiz }
import ./marking { Sheet }

pub var quiz = example_quiz()
pub live sheet = Sheet(@quiz)
