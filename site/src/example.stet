// The made-up quiz that a first visit opens with. Its key for question 9 is wrong on purpose.
import ./quiz { Quiz }
import ./written { quiz_of, tag_mistake, tag_skill }

const wordings: List<Str> = [
  "68 − 25",
  "Which is largest: 0.3, 0.5, 0.7 or 0.1?",
  "1/5 + 2/5",
  "52 − 38",
  "Which is largest: 0.8, 0.25, 0.125 or 0.5?",
  "Which is largest: 1/3, 1/8, 1/5 or 1/2?",
  "403 − 156",
  "Which is smallest: 0.52, 0.35, 0.61 or 0.4?",
  "3/4 of 20 is: 5, 12, 15 or 16?",
  "2/7 + 3/7",
  "731 − 265",
  "Which is more than 0.5: 0.125, 0.4, 0.2 or 0.6?",
  "Which is smallest: 1/2, 1/4, 1/10 or 1/6?",
  "1/2 + 1/4",
]

const papers: List<Str> = [
  "Amara  BCAAADDBCBCDCA",
  "Ben    BCACADBBCBADDC",
  "Chloe  BCAACDDDCBCACA",
  "Dev    BCAAADDBCBCDCB",
  "Elif   BCAAADDACB----",
  "Finn   BCDCCBBDBAAA--",
  "Grace  DCAAADDBCBCDCA",
  "Hassan BCAAABDBCBCDAB",
  "Isla   BCAACDDDCBBADC",
  "Jonah  BCDAADDBABCDCB",
  "Keira  BCACADBBBBDCBD",
  "Luca   BCAAADDBCBCDCC",
  "Mei    BCAAADDBCBCDCA",
  "Noah   BABBCBADDCD---",
  "Olivia BCAAADABCBCBCA",
  "Priya  BCAACDDDCBCACD",
  "Quinn  ..............",
  "Rafael BCACABBBBBA?A-",
  "Sofia  BC-AADDBCBCDBA",
  "Tom    BCABADCBABBD--",
  "Uma    BCAACDDDCBDACB",
  "Yusuf  BCDAADCBBAC-DB",
  "Zara   BCADADABDBCDDD",
]

// Each has a name, the choices that suggest it, and a tip for home.
const mistakes: List<(Str, Str, Str)> = [
  (
    "Thinks a longer decimal is larger",
    "....C..D...A..",
    "Compare prices together. Which is more, £0.80 or £0.25?",
  ),
  (
    "Takes the smaller digit from the larger",
    "...C..B...A...",
    "Make 52p from 10p and 1p coins, and swap a 10p for ten 1p coins to pay 38p.",
  ),
  (
    "Adds the tops and the bottoms",
    "..D......A...B",
    "Cut toast into quarters. One quarter and two more are still quarters.",
  ),
  (
    "Thinks a bigger denominator means more",
    ".....B......A.",
    "Share one pizza between two, and then between eight. Which slice is bigger?",
  ),
]

pub fn example_quiz() -> Quiz {
  var quiz = quiz_of("BCAAADDBBBCDCA", papers)
  quiz.title = "Fractions, decimals and subtraction"
  quiz.signature = "Ms Rivera"
  for at, wording in wordings {
    quiz.change_question(at, question => question.wording = wording)
  }

  tag_skill(edit quiz, "Subtraction", [0, 3, 6, 10])
  tag_skill(edit quiz, "Decimals", [1, 4, 7, 11])
  tag_skill(edit quiz, "Fractions", [2, 5, 8, 9, 12, 13])
  for (name, choices, tip) in mistakes {
    tag_mistake(edit quiz, name, choices)
    quiz.tips[name] = tip
  }

  quiz
}
