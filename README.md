# Class Quiz Answer Grid

A page for a primary teacher with a pile of multiple-choice quizzes. She types the letters that the children chose, and the grid sorts itself to show shared misunderstandings, doubtful questions and small groups for reteaching. It has no server: quizzes stay in the browser, and **My quizzes** saves or opens a backup.

It opens on a made-up class whose key has a mistake in it. For your own class, press **New quiz**, paste the names, and work along the top.

1. **Answers.** Type the key, and then each paper, one letter per answer. The cursor moves on by itself. Space is a blank, X is an unclear answer, Enter leaves the rest blank, and `/` finds a child by name. Ctrl+Z undoes.
2. **Questions.** Tag each with a skill, and note the mistake that each wrong choice suggests.
3. **Staircase.** Children and questions are sorted. Misunderstandings are highlighted, surprising misses are ringed, and a doubtful key can be corrected with one click.
4. **Groups.** Print the reteaching groups, or download the marks.
5. **Notes.** Print or copy a plain note for each family.

It's written in Stet, whose pages are experimental. It has been tried only in Chromium, and not with a screen reader.

    stet run --watch    # serves it at http://127.0.0.1:8080
    stet prove          # proves the claims
    stet test           # runs the tests, some of them in Chromium
    stet release        # writes the site to site/dist

## Open questions

The brief leaves these open, and this is what the page does.

- **What counts as never reached?** The blanks after a child's last answer. A blank before a later answer was skipped, and counts as a miss. So a child who read the last question and gave up isn't marked down for it.
- **Whose "more than one question"?** Each child's own. Two children who each make a mistake once don't share a misunderstanding.
- **What if a child is called Will or Mark?** A phrase of the teacher's with that word in it is left out of the other children's notes, and she's shown why, so that she can reword it. That's the safe side to err on. Nicknames, misspellings and children who aren't in the quiz aren't recognised.

## The rules it keeps

| Rule | Proved | Only tested |
|-|-|-|
| Correcting the key rescores everyone, and changes no typed answer | Setting a key, or typing in the key's line, leaves every paper as it was. On a question that counts, a child is then right just when their letter is in the new key, and their other marks don't change. | That the buttons set the key that they say, and that the screens follow. |
| A misunderstanding is named only when it shows in more than one question | It's named for a child exactly when they chose a wrong answer that suggests it in two different scored questions. The class's list and the facts for a note name it only for such a child. | That the class's list leaves nobody out, and which cells are highlighted. |
| Questions a child never reached aren't evidence | Such a question is neither right nor a miss, and nothing about it can change the child's score. Only a miss can be surprising, and only a chosen letter can show a misunderstanding. | That a question nobody reached, or a child who reached none, changes no step, doubt or group. |
| A parent's note mentions no other child | Each of the teacher's phrases in a note has passed the check for every classmate's name. Apart from that check, the facts for a note don't depend on anyone else's paper. | How names are recognised, that harmless phrases are kept, the sentences that are made from the facts, and that the teacher's warnings aren't printed. |

These are proved too.

- Every paper has one place for each question.
- The staircase has each child and each question once, in order of the share that's right. Working out that share is only tested.
- A question is in doubt exactly when at least three stronger pupils reached it and most of those missed it. Picking the stronger pupils is only tested.
- No group is empty or larger than the teacher chose, and each member has the group's need. Deciding who needs practice, and that nobody is left out, are only tested.
- The cursor stays in the grid, and a letter or Enter never carries it on to another paper that already has answers.
- A backup never changes a quiz that's already there, and a quiz is deleted only after a yes.

No claim covers what's drawn. Page tests read back the grid, the stair line, the lists, the groups, the marks and the notes.

## How it decides

- **A score** is out of the questions that the child reached, and the staircase is sorted by that share. The line steps at each child's score, scaled up to the whole quiz.
- **A surprising miss** is one that at least two thirds of the lower scorers got right, where at least three of them reached it.
- **Stronger pupils** are the top third by the *other* questions, with ties, and at least three. It takes six children, each with three other marks, to raise a doubt. "Key is right" puts a doubt away until that key changes.
- **A question** can have several right answers. With none, or if it's left out, it counts for nobody, and its answers are kept.
- **A group** shares a misunderstanding, or needs practice at a skill. That takes two misses that no named misunderstanding explains, and no fewer misses than right answers. A child is in one group for each need.
- **A skill went well** if the child got three quarters of it right, with at least two right answers, and no misunderstanding shows in it.
- **A note** is written once a child's whole paper is typed, so a child who was away has none.
- **Typing** stops at the end of a paper that has no empty one below it. Enter fills only the cells that are empty, and does nothing on a paper that hasn't been started.
- **Undo** covers the open quiz, until the page is reloaded, another quiz is opened or another tab saves.

## The code

It's all in site/src. The rules have no vars or views: `quiz`, `marking`, `staircase`, `doubts`, `misunderstandings`, `skills`, `groups`, `labels`, `names`, `report`, `note`, `typing` and `library`. `store` saves the quizzes, `findings` derives what's shown, and `app` leads to the five screens.

The page uses Stet's look, icons, dialog, toasts, menus, tooltips, shortcuts, combobox, uploads and undo, and extra/data_table for the marks by skill. It leaves these parts.

- **extra/data_table's grid,** for typing. It edits a record's fields and waits for Enter, where this needs one key per answer and a column per question. The arrow keys do use its `cells` rules.
- **extra/data_table,** for the staircase. That sorts its columns as well as its rows, slides each cell to its place, and has a line drawn over it.
- **widgets/tabs,** since the screens are links, so that Back and a reload work.
