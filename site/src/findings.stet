// What the page has noticed in the open quiz. Nothing here is stored.
import ./doubts { doubts }
import ./staircase { Staircase }
import ./store

pub live stairs = Staircase(store.sheet)

// The doubts that the teacher hasn't yet answered.
pub live open_doubts =
  doubts(store.sheet).filter(doubt => not store.quiz.questions[doubt.question].is_key_checked)
