# Class Quiz Answer Grid

This page is for a primary teacher with a pile of multiple-choice quizzes. You type the letters that the children chose. The page shows which misunderstandings they share and which keys look wrong, forms small groups for reteaching, and writes a note for each family.

To start it, run `stet run` in this folder, and open http://127.0.0.1:8080. It opens on a made-up class whose key has a mistake in it. Your quizzes stay in your browser, and **My quizzes** saves or opens a backup. The page is written in Stet, whose pages are experimental. It has been tried only in Chromium, and not with a screen reader.

## Your first quiz

1. Press **New quiz**. Type `Week 3` as the title, `4` as the number of questions, and `Ada, Ben, Cy, Dev` as the children. Press **Start typing**.
2. Type the key and then each paper, one letter per answer. The cursor moves on by itself. Cy ran out of time, so Enter leaves the rest of that paper blank.

   | Line | Keys |
   |-|-|
   | Key | `bcad` |
   | Ada | `abad` |
   | Ben | `bcad` |
   | Cy | `ab` and then Enter |
   | Dev | `acad` |

3. Open **Questions**, and fill in these boxes, pressing Tab after each. A mistake's box is beside the wrong choice that suggests it. The last box appears under "Mistakes to look for".

   | Box | Words |
   |-|-|
   | Q1 wording | `7 + 5` |
   | Q1 skill | `Adding` |
   | Q1 A mistake | `Counts one short` |
   | Q2 skill | `Adding` |
   | Q2 B mistake | `Counts one short` |
   | Q3 skill | `Shapes` |
   | Q4 skill | `Shapes` |
   | Tip for Counts one short | `Count on with coins.` |

4. Open **Groups**. There is one group, "Counts one short", and it has Ada and Cy. Dev made that mistake only once, so Ben and Dev are not in a group.
5. Open **Notes**, where you can print or copy a note for each family. This is Ada's.

   ```text
   Dear family of Ada,

   We did a short quiz in class, “Week 3”. Ada got 2 out of 4.

   What went well: Shapes.

   A mix-up showed in more than one question: “Counts one short”. We will go over it in class.
   For example, we asked: “7 + 5”
   To try at home: Count on with coins.

   Best wishes
   ```

While you type answers, Space is a blank, X is an unclear answer, `/` finds a child by name, and Ctrl+Z undoes. **Staircase** sorts the grid, highlights misunderstandings, rings surprising misses, and corrects a doubtful key with one click. **Groups** also prints the groups and downloads the marks. After reteaching, press **Follow up** and quiz again, and **Progress** shows whose needs have cleared.

## The rules it keeps

What's said under each rule is proved, apart from what's marked as only tested. [How it decides](#how-it-decides) and [Following up](#following-up) explain the terms.

The proofs cover the calculations behind the page, provided that they finish. These jobs are only tested, for every rule:

- Passing the open quiz, and each click or key, to those calculations.
- Drawing, printing and copying the results, and keeping them up to date.
- Putting a note's findings into the right sentences.
- Deciding that two spellings are the same name, skill or mistake.
- Saving, reading a backup's file, Undo, and keeping two tabs in step.

That each note starts a new page has only been checked by hand, in a PDF. So has a triple click on a box that then moves, in Chromium.

**Correcting the key rescores everyone, and changes no typed answer.**
- However she changes the key, it becomes the one that she asked for, and every paper stays as it was.
- On a scored question, a child is then right exactly when their letter is in the new key. Their other marks don't change.

**A misunderstanding is named only when it shows in more than one question.**
- A child has one exactly when their wrong answers suggest it in two or more scored questions.
- The class's list has each once, with just those children and the questions in which they showed it. Just those cells are picked for highlighting.
- A group or a note gives it only to such a child.

**Questions a child never reached aren't evidence.**
- Such a question is neither right nor a miss, so it counts in no share, doubt or surprising miss.
- Its key, skill and mistakes make no difference to that child's score, marks by skill or needs, or to the strengths, mix-ups, examples and practice in their note. Nor do they to the child's results in Progress, once every answer on the follow-up's paper is typed.
- The note has the right count of such questions.
- *Only tested:* where the stair line steps.

**A parent's note mentions no other child.** It's proved that the teacher's phrases go through a check for names. That the check recognises a name is only tested, and it [misses some](#limits).
- A note holds only the page's own words, numbers, the child's name, and phrases that passed the check.
- The child's name is checked only where it's in brackets, or after a dash that has a space next to it. The rest goes home as it was typed, so "Sam, Leo's twin" does mention Leo.
- The check is given every name that another child has had in the quiz, even one who has been removed. A follow-up adds the first quiz's names for other children. The one exception is a removed name that's exactly the child's own.
- The quiz loses a name only if she has it forgotten, or undoes the change that added it. Forgetting one name loses no other.
- A phrase is held back only if the check finds a name in it, and it's then on the teacher's list. A mix-up that's held back takes its example and its tip with it.
- A note is the same whatever anyone else answered in that quiz.
- *Only tested:* that the name that's forgotten is the one whose button she pressed, finding a name's brackets and dashes and joining what's left, passing names down a line of follow-ups, and that other children's papers in the first quiz change no note.

**An example is always a question in which that child made that mistake.**
- It's the whole wording of the lowest-numbered such question that's scored and has a wording, in the note's own quiz.
- There's no example exactly when there's no such question, or that wording may name another child.

**A need is Cleared only on two or more right answers that the same child gave in the follow-up.**
- "The same child" means the one who's matched with them, and both answers are to questions that test that need.
- Each result in Progress, with its reason or its figures, follows the rule under Following up.
- Progress has every need that the first quiz gives, with just its children, and just those for whom it's new.
- A note tells of just that child's cleared needs, less any that may name another child.
- *Only tested:* the order of the needs, and how many children have each result.

**A child stays matched between a quiz and its follow-up.**
- Renaming a child or removing another breaks no match, and a newcomer to the first quiz doesn't inherit a removed child's match.
- A child who's added to a follow-up is matched only with an unmatched child of the same name. That changes no answer and no earlier match.
- A follow-up starts with the chosen children, each matched, the chosen questions and the quiz's settings. It has no answers or lines for home.
- *Only tested:* that a match lasts through a whole run of changes, since each change is proved by itself.

**Answers stay put.**
- Every paper has one place for each question.
- Adding or removing a question or a child, renaming a child, clearing a paper, and naming a skill or a mistake all leave every other answer with its own child and question.

**No two children are given the same name.**
- This is checked on every call that starts a quiz, or adds or renames a child. No other change can break it.
- If a saved quiz already has two, that's noticed.
- *Only tested:* the forms' refusals, and which name the warning gives.

**Typing a child's exact name and pressing Enter picks that child.**
- If a child has exactly the name that's typed in Find or add a child, the first offer is a child with that name.
- Add is offered, last, just when something is typed and no child has exactly that name.
- *Only tested:* that Enter takes the first offer, and which other children are offered, in what order.

**Typing goes where the cursor is.**
- A letter changes only the cursor's cell. The cursor then moves to the next question, or to the nearest empty paper below. If there's none, it stops and takes no more letters.
- Enter makes blanks of the empty cells from the cursor on, in a paper that has been started, and moves to the next empty paper.
- Delete empties the cursor's cell. Backspace empties the one just typed, or else the cursor's or the one before.
- When the page chooses where typing begins, the line is empty from there on, so going on overwrites no answer. With no cursor, typing changes nothing.
- The cursor stays in the grid, and with its own question when another is removed.
- *Only tested:* which key stands for what, and where the arrows go.

**What she clicks or types acts on the note or the mistake that she chose.** This is only tested, apart from one piece: two mistakes never share a row under "Mistakes to look for", and passing a row on to a new name leaves the other mistakes their own.

**The staircase, doubts, groups and notes follow the rules under How it decides.**
- The staircase has each child and each question once, in order of the share that's right, to a millionth. Its surprising misses are just those that the rule gives.
- A question is doubtful exactly when at least three stronger pupils reached it, most of those missed it, and its key hasn't been marked as right. A child who never reached it takes no stronger pupil's place.
- A new key is offered exactly when most of those pupils chose the same wrong letter, and taking it ends the doubt.
- Each child is in one group for each of their needs, and in no other. No group is empty, or larger than the teacher chose.
- A child has a note exactly when some question is scored, and their answer to each scored one is typed.
- *Only tested:* the order of the groups, and how evenly they're split.

**Work on one saved quiz doesn't harm another.**
- Changing or deleting a quiz leaves the others alone, except that a deleted quiz's follow-ups lose the link and gain its names. They keep their answers.
- A quiz is deleted only after a yes.
- Opening a backup changes no quiz that's already here. Afterwards each of its quizzes is here, and each of its follow-ups is linked to a copy of its first quiz.
- *Only tested:* that the quiz that's deleted is the one that she was asked about, and that opening a backup again adds nothing.

## How it decides

- **Never reached** means the blanks after a child's last answer. A blank before a later answer was skipped, and counts as a miss.
- **"More than one question"** is for each child. Two children who each make a mistake once don't share a misunderstanding.
- **A score** is out of the questions that the child reached, and the staircase is sorted by that share, so 1/1 is above 13/14. The line steps at each child's score, scaled up to the whole quiz.
- **A surprising miss** is one that at least two thirds of the lower scorers got right, where at least three of them reached it.
- **Stronger pupils** are picked for each question, from the children who reached it and have three other marks. They're the top third of those by the *other* questions, with ties, and at least three. A child whose answer to it isn't typed yet isn't ranked. A doubt takes six children in the class with three other marks, of whom three or more reached the question. "Key is right" puts a doubt away until that key changes.
- **A question** can have several right answers. With none, or if it's left out, it counts for nobody, and its answers are kept.
- **A group** shares a misunderstanding, or needs practice at a skill. That takes two misses that no named misunderstanding explains, and no fewer misses than right answers. A child is in one group for each need.
- **A skill went well** if the child got three quarters of it right, with at least two right answers, and no misunderstanding shows in it.
- **A note** is written once a child's whole paper is typed, so a child who was away has none.
- **A mix-up's example** is the whole wording of the lowest-numbered scored question in which the child showed that mix-up, among those that have a wording. It's a line of its own, before any tip, and keeps any gaps that were typed in it. With no such wording, there's no line. A follow-up quotes its own questions, and what has cleared or needs practice gets no example.
- **A wording that names another child,** as in "Ben has 7 apples", is left out like any phrase, and the teacher is shown why. The mix-up and its tip stay, and no later question takes its place.
- **The teacher's words** go into a note with no approval step. A phrase that has a classmate's name is left out, and she's shown why, so that she can reword it. That holds for a child called Will or Mark too. The page's own sentences aren't checked, so a note may still have the word "will".
- **A name** is found by any of its parts, whatever the capitals and accents, and by neighbouring parts that are run together. A space, a hyphen, an apostrophe or a capital inside a word divides the parts. Two initials count when they're in capitals, as in "T.J.". A Chinese, Japanese or Korean name with no space is also found by its first or last two characters.
- **Two children can't be given the same name,** whatever its capitals and extra spaces. Accents count. New quiz and Rename ask for an initial, and Find or add a child finds the one who's there. A saved quiz or a backup that has two still opens, and Notes warns of the name, on the screen only. It also warns if two names are the same once their brackets are left out.
- **Find or add a child** offers every name that has what's typed in it, with or without its accents. A child with exactly that name is first, where accents count and capitals and extra spaces don't. Next are the names that have the most of the typed accents, on the same letters. Among equals, a whole name comes before one that begins that way, and the rest are in the register's order.
- **A part of a name in brackets** is checked like any phrase. If it may name another child, it's left out of the note with its brackets, and the teacher is shown why. A bracket that's never closed runs to the end of the name. The other screens keep the whole name, and all of it is looked for in the other notes, since the brackets may hold a nickname. So "Sam (Leo's twin)" holds "Leo tried hard" out of Leo's own note, and two children marked "(Year 3)" both lose it.
- **Square and curly brackets** count as round ones, so any kind closes any other. Outside brackets, a dash (-, – or —) with a space next to it counts as a bracket that's never closed. A dash with no space next to it, as in "Mary-Jane", or a comma, is part of the name.
- **A child who's renamed or removed** is still kept out of the other notes, so the quiz keeps every name that they've had. A button beside a phrase that such a name holds back forgets it. A double click or tap on that does just what a single one does. A child's earlier names hold nothing out of their own note, unless another child has had the name too. A removed name holds nothing out for a child who has exactly that name now, since they were listed twice or put back.
- **Typing begins** after the last typed answer of the unfinished paper, which is one that's started and whose last cell is untyped. With several, there's no cursor until a cell or a child is picked. With none, it begins at the key if that's empty, after the last letter of an unfinished key if no paper is started, or else at the first empty paper, and failing those there's no cursor. Picking a child by name goes on with their paper if it's unfinished, and otherwise goes to its first question, where a finished one can be typed over.
- **Typing** stops at the end of a paper that has no empty one below it. Enter fills only the cells that are empty, and does nothing on a paper that hasn't been started. Each tab has its own cursor. If another tab changes a question, or changes or moves the paper that's being typed, this tab types nothing until a cell or a child is picked.
- **On a phone held sideways,** the keypad is beside the grid, so that it and the cursor both stay in view.
- **Merging two mistakes,** by giving one the other's name, keeps both their tips.
- **A box under "Mistakes to look for"** stays with its mistake as the list changes, under its new name if it's renamed or merged. So Tab from a name reaches its own tip, or the merged one's. It also stays if the mistake's only use is retyped on a question's card as a new name. If that's emptied, or retyped as another mistake, its boxes go, and she's in no other.
- **A text field** is saved when it's left, or when the page is. If a click or a tap leaves it, that's at the release, so that nothing moves from under the press. Copy saves it too, and copies the note as it then reads.
- **Undo** covers the last 300 changes to the open quiz, until the page is reloaded, another quiz is opened, another tab changes this one or the quiz that it follows is deleted.

## Following up

The *first quiz* is the one that a follow-up follows. A follow-up is compared only with that, as it is now, and never changes it.

- **A follow-up starts** with the same questions or a number of new ones, and with everybody or only the children who are in any group. It takes the choices, tips, group size and signature, but no answers or lines for home. A question that was left out stays left out, and a key that was marked as right stays marked. If two of its children would have the same name, as an old quiz may, it asks for an initial first.
- **The first quiz's skills and mistakes** are offered while tagging. Names, skills and mistakes match whatever their capitals and extra spaces.
- **A child stays matched** through renames, Undo and others' removal, in either quiz. One who's added to the follow-up later is matched as soon as an unmatched child in the first quiz has the same name, which is looked for whenever the follow-up is opened or changed. Nobody is matched twice, so a child who's removed from the first quiz and typed in again, without Undo, counts as another child. A newcomer whose namesake in the first quiz was already matched stays another child too, even if that one is then removed from the follow-up.
- **A chance** is a scored follow-up question that the child reached, and that has the skill, or a wrong choice that suggests the mistake.
- **Progress** gives each child the first result that fits, for each need that the first quiz gives them.
  1. *Not checked:* they aren't in the follow-up, their paper isn't whole, or they had fewer than two chances. As for a note, a paper is whole once every scored question is typed.
  2. *Still there:* the follow-up gives them the same need.
  3. *Cleared:* the skill went well. For a misunderstanding, at least three quarters of the chances were right, and no wrong answer suggests it.
  4. *Not sure:* anything else.

  A child is listed by their name in the follow-up, if they're in it.
- **New** is a child's need that only the follow-up gives. Like a group, it doesn't wait for a whole paper. A mistake that's made once in each quiz is no misunderstanding.
- **A follow-up's note** adds a sentence for each cleared misunderstanding, and one that lists the cleared skills, as the first quiz spells them. They're checked for names like any phrase.
- **Every name that the first quiz knows for another child** is kept out of the note too, even if that child isn't in the follow-up. So are the names that the first quiz keeps out because it follows another. Such a name can be forgotten only in the quiz that it comes from.
- **Deleting a first quiz** warns of its follow-ups. They then stand alone, with their answers. Its names become their children's earlier names, or removed names for children who aren't in them, and so are still kept out.
- **A backup** keeps the links and the matches. A follow-up in it is already here only if what it follows is the same too, so an older first quiz comes back with its own copy of each follow-up.

## Limits

- The check for names knows only the names that have been in the register. It doesn't recognise a nickname or a misspelling ("Tommy" for Tom), a name whose ending changes ("Машей" for Маша), a child who's listed by a number, or one who was never listed.
- A reminder in the register that's written in any other way than in brackets or after a dash with a space, such as "Sam, Leo's twin" or "Sam/Leo's twin", goes home unchecked.
- A wording that was typed as a private reminder, before notes had examples, is quoted like any other. Only names are checked.
- The notes print in one go, a page each, and the screen warns to print on one side only. A printer that uses both sides puts two families' notes on one sheet.
- A New quiz or Follow up form that hasn't been submitted isn't kept.
- A follow-up takes the tips as they are when it starts. A mistake or a skill that's then reworded in only one of the two quizzes no longer matches.
- A child who's removed from the first quiz is a removed name there, so their other names are held out of their own note in the follow-up.
- Retyping a mistake on a question's card doesn't move its tip. Renaming it under "Mistakes to look for" does.

## The code

It's all in site/src. The rules have no vars or views: `quiz`, `marking`, `staircase`, `doubts`, `misunderstandings`, `skills`, `groups`, `labels`, `text_field`, `row_keys`, `names`, `namesakes`, `finder`, `brackets`, `report`, `note`, `numbering`, `outcome`, `progress`, `typing` and `library`. `store` saves the quizzes, `findings` derives what's shown, `presses` keeps a click with what it was aimed at, and `app` leads to the six screens.

The page uses Stet's look, icons, dialog, toasts, menus, tooltips, shortcuts, combobox, uploads and undo, and extra/data_table for the marks by skill. It leaves these parts.

- **extra/data_table's grid,** for typing. It edits a record's fields and waits for Enter, where this needs one key per answer and a column per question. The arrow keys do use its `cells` rules.
- **extra/data_table,** for the staircase. That sorts its columns as well as its rows, slides each cell to its place, and has a line drawn over it.
- **extra/data_table,** for Progress. Each need is a short list on a card, as in Groups, with nothing to sort or filter, and a card stays in one piece on paper.
- **widgets/tabs,** since the screens are links, so that Back and a reload work.
