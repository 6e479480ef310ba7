# Class Quiz Answer Grid

This page is for a primary teacher with a pile of multiple-choice quizzes. You type the letters that the children chose. The page shows which misunderstandings they share and which keys look wrong, forms small groups for reteaching, and writes a note for each family.

To start it, run `stet run` in this folder, and open http://127.0.0.1:8080. It opens on a made-up class whose key has a mistake in it. Your quizzes stay in your browser, and **My quizzes** saves or opens a backup. The page is written in Stet, whose pages are experimental. It has been tried only in Chromium, and not with a screen reader.

## Your first quiz

1. Press **New quiz**. Type `Week 3` as the title, `4` as the number of questions, and `Ada, Ben, Cy, Dev` as the children. Press **Start typing**.
2. Type the key and then each paper, one letter per answer. The cursor moves on by itself. Cy ran out of time, so Enter leaves the rest of that paper blank.

   | Line | Keys |
   |-|-|
   | Key | `bcad` |
   | Ada | `abad` |
   | Ben | `bcad` |
   | Cy | `ab` and then Enter |
   | Dev | `acad` |

3. Open **Questions**, and fill in these boxes, pressing Tab after each. Parents may read these words. A mistake's box is beside the wrong choice that suggests it. The last box appears under "Mistakes to look for".

   | Box | Words |
   |-|-|
   | Q1 wording | `7 + 5` |
   | Q1 skill | `Adding` |
   | Q1 A mistake | `Counts one short` |
   | Q2 skill | `Adding` |
   | Q2 B mistake | `Counts one short` |
   | Q3 skill | `Shapes` |
   | Q4 skill | `Shapes` |
   | Tip for Counts one short | `Count on with coins.` |

4. Open **Groups**. There is one group, "Counts one short", and it has Ada and Cy. Dev made that mistake only once, so Ben and Dev are not in a group.
5. Open **Notes**, where you can print or copy a note for each family. This is Ada's.

   ```text
   Dear family of Ada,

   We did a short quiz in class, “Week 3”. Ada got 2 out of 4.

   What went well: Shapes.

   A mix-up showed in more than one question: “Counts one short”. We will go over it in class.
   For example, we asked: “7 + 5”
   To try at home: Count on with coins.

   Best wishes
   ```

While you type answers, Space is a blank, X is an unclear answer, `/` finds a child by name, and Ctrl+Z undoes. **Staircase** sorts the grid, highlights misunderstandings, rings surprising misses, and corrects a doubtful key with one click. **Groups** also prints the groups and downloads the marks. After reteaching, press **Follow up** and quiz again, and **Progress** shows whose needs have cleared.

## What is proved, and what is only tested

A proof covers every possible quiz, where a test tries only some. These four promises are proved.

- Correcting the key rescores everyone, and changes no typed answer.
- A misunderstanding is named only when it shows in more than one question.
- A question that a child never reached isn't evidence.
- Apart from the child's own name, every phrase of yours in a note has passed a check for the other children's names. That the check recognises a name is only tested, and it [misses some](#limits).

The proofs cover the calculations behind the page, provided that they finish. These jobs are only tested, even for a rule that's proved.

- Passing the open quiz, and each click or key, to those calculations.
- Drawing, printing and copying the results, and keeping them up to date.
- Putting a note's findings into the right sentences.
- Deciding that two spellings are the same name, skill or mistake.
- Saving, reading a backup's file, Undo, and keeping two tabs in step.

That each note starts a new page has only been checked by hand, in a PDF. So has a triple click on a box that then moves. Each section below gives its proved rules first, and then those that are only tested.

## The rules

### Typing answers

These are proved.

- **A letter** changes only the cursor's cell. The cursor then moves to the next question, or to the nearest empty paper below. If there's none, it stops and takes no more letters. With no cursor, typing changes nothing.
- **Enter** makes blanks of the empty cells from the cursor on, and moves to the next empty paper. It does nothing on a paper that hasn't been started.
- **Delete** empties the cursor's cell. Backspace empties the one just typed, or else the cursor's or the one before.
- **When the page chooses where typing begins,** the line is empty from there on, so going on overwrites no answer. That's after the last typed answer of the *unfinished* paper, which is one that's started and whose last cell is untyped. With several, there's no cursor until a cell or a child is picked. With none, it's at the key if that's empty, after the last letter of an unfinished key if no paper is started, or else at the first empty paper. Failing those, there's no cursor.
- **Picking a child by name** goes on with their paper if it's unfinished. Otherwise it goes to the first question, so a finished paper can be typed over.
- **The cursor** stays in the grid, and with its own question when another is removed.
- **Answers stay put.** Every paper has one place for each question. Adding or removing a question or a child, renaming a child, clearing a paper, and naming a skill or a mistake all leave every other answer with its own child and question.

These are only tested, as are which key stands for what and where the arrows go.

- **Each tab** has its own cursor. If another tab changes a question, or changes or moves the paper that's being typed, this tab types nothing until a cell or a child is picked.
- **On a phone held sideways,** the keypad is beside the grid, so that it and the cursor both stay in view.

### The register

These are proved.

- **No two children are given the same name.** That's checked on every call that starts a quiz, or adds or renames a child, and no other change can break it. If a saved quiz already has two, that's noticed.
- **Find or add a child** offers first a child who has exactly the name that's typed. It offers Add, last, just when something is typed and no child has that name.

These are only tested.

- **Two spellings are the same** name, skill or mistake whatever their capitals and extra spaces. Accents count.
- **If two children would share a name,** New quiz, Rename and Follow up ask for an initial. A saved quiz or a backup that has two still opens, and Notes warns of the name, on the screen only. It also warns if two names are the same once their [reminders](#other-childrens-names) are left out.
- **The other offers** are every name that has what's typed in it, with or without its accents. Those with the most of the typed accents, on the same letters, come first. Among equals, a whole name comes before one that begins that way, and the rest are in the register's order. Enter takes the first offer.

### Scores and the staircase

These are proved.

- **A question** can have several right answers. With none, or if it's left out, it isn't *scored*: it counts for nobody, and its answers are kept.
- **However you change a key,** it becomes the one that you asked for, and every paper stays as it was. On a scored question, a child is then right exactly when their letter is in the new key. Their other marks don't change.
- **Never reached** means the blanks after a child's last answer. A blank before a later answer was skipped, and is a miss.
- **A question that wasn't reached** is neither right nor a miss, so it counts in no share, doubt or surprising miss. Its key, skill and mistakes make no difference to that child's score, marks by skill or needs, or to the strengths, mix-ups, examples and practice in their note, which has the right count of such questions. Nor do they to the child's Progress, once every answer on the follow-up's paper is typed.
- **A score** is out of the questions that the child reached. The staircase has each child and each question once, in order of the share that's right, to a millionth, so 1/1 is above 13/14.
- **A miss is surprising** exactly when at least three lower scorers reached that question, and at least two thirds of those got it right.
- **Stronger pupils** are picked for each question, from the children who reached it, have their answer to it typed, and have three other marks. They're the top third of those by the *other* questions, with ties, and at least three. The class needs six children with three other marks.
- **A question is doubtful** exactly when it has at least three stronger pupils and most of them missed it, unless "Key is right" has put the doubt away, which lasts until that key changes. A new key is offered exactly when most of them chose the same wrong letter, and taking it ends the doubt.

It's only tested that the stair line steps at each child's score, scaled up to the whole quiz.

### Misunderstandings and groups

These are proved.

- **A child has a misunderstanding** exactly when their own wrong answers suggest it in two or more scored questions, so two children who each make a mistake once don't share one. The class's list has each once, with just those children and the questions in which they showed it, and just those cells are picked for highlighting. A group or a note gives it only to such a child.
- **A skill needs practice** after two misses that no named misunderstanding explains, if those are no fewer than the right answers. It *went well* if at least three quarters were right, with at least two right answers, and no misunderstanding shows in it.
- **A child is in one group for each *need*,** which is a misunderstanding or a skill to practise, and in no other. No group is empty, or larger than you chose.

The order of the groups, and how evenly they're split, are only tested.

### Notes

These are proved.

- **A child has a note** exactly when some question is scored, and their answer to each scored one is typed. So a child who was away has none.
- **A note holds only** the page's own words, numbers, the child's name, and phrases that passed the check for names. It's the same whatever anyone else answered in that quiz.
- **A mix-up's example** is the whole wording of the lowest-numbered scored question in which that child made that mistake, among those in the note's own quiz that have a wording. There's none exactly when there's no such question, or that wording is held back, as "Ben has 7 apples" may be. The mix-up and its tip then stay, and no later question takes its place.
- **A follow-up's note** tells of just that child's cleared needs, less any that are held back.

These are only tested.

- **An example** is a line of its own, before any tip, and keeps any gaps that were typed in it. What has cleared or needs practice gets none.
- **What has cleared** is told in a sentence for each misunderstanding, and one that lists the skills, as the first quiz spells them.
- **Other children's papers in the first quiz** change no follow-up's note.

### Other children's names

These are proved.

- **Your words go into a note with no approval step,** unless the check finds another child's name in them. Just those phrases are *held back*, and each is listed for you, so that you can reword it. A mix-up that's held back takes its example and its tip with it. The page's own sentences aren't checked, so a note may have the word "will" with Will in the class.
- **The check is given** every name that another child has had in the quiz, even one who has since been renamed or removed. A child's earlier names hold nothing out of their own note, unless another child has had the name too. Nor does a removed name that's exactly theirs now, since they were listed twice or put back.
- **A quiz loses a name** only if you have it forgotten, or undo the change that added it. Forgetting one name loses no other.

These are only tested.

- **A name is found** by any of its parts, whatever the capitals and accents, and by neighbouring parts that are run together. That holds for a child called Will or Mark too. A space, a hyphen, an apostrophe or a capital inside a word divides the parts. Two initials count when they're in capitals, as in "T.J.". A Chinese, Japanese or Korean name with no space is also found by its first or last two characters.
- **You're shown which name** holds a phrase back. If it's an earlier or a removed name that no classmate has now, a button beside the phrase forgets it. That forgets just the name that it shows, even on a double click or tap.

Two more rules are each partly proved.

- **A follow-up keeps out its first quiz's names too.** It's proved that the check is given every name that the first quiz knows for another child, even one who isn't in the follow-up, and that the follow-up gains those names if the first quiz is deleted. The rest is only tested. They then become the same children's earlier names, or removed names for children who aren't in it. Until then, such a name can be forgotten only in the quiz that it comes from. Names pass in the same way down a line of follow-ups.
- **A *reminder* in a child's own name is checked like any phrase.** That's proved, and so is that the rest of the name is kept as it was typed. Finding the reminders and joining what's left are only tested. A reminder is in round, square or curly brackets, and any kind closes any other. A bracket that's never closed runs to the end of the name, and so does a dash (-, – or —) outside brackets that has a space next to it. A comma, or the dash in "Mary-Jane", is part of the name. A reminder that's held back takes its brackets with it. The other screens keep the whole name, and all of it is looked for in the other notes, since a reminder may be a nickname. So "Sam (Leo's twin)" holds "Leo tried hard" out of Leo's own note, and two children marked "(Year 3)" both lose it.

### Following up

The *first quiz* is the one that a follow-up follows. These are proved.

- **A follow-up starts** with the questions and the children that you chose, and each child is *matched* with themselves in the first quiz. It takes the choices, tips, group size and signature, but no answers or lines for home. A question that was left out stays left out, and a key that was marked as right stays marked.
- **A match survives** renaming a child or removing another, in either quiz. A newcomer to the first quiz doesn't inherit a removed child's match, so a child who's removed and typed in again, without Undo, counts as another child.
- **A child who's added to a follow-up** is matched only with an unmatched child of the same name. That changes no answer and no earlier match.
- **A chance** is a scored follow-up question that the child reached, and that has the skill, or a wrong choice that suggests the mistake.
- **Progress** has every need that the first quiz gives, with just its children. Each gets the first result that fits, with its reason or its figures. So a need is Cleared only on two or more right answers that the matched child gave to its chances.
  1. *Not checked:* they aren't in the follow-up, their paper isn't whole, or they had fewer than two chances. A paper is whole once every scored question is typed.
  2. *Still there:* the follow-up gives them the same need.
  3. *Cleared:* the skill went well. For a misunderstanding, at least three quarters of the chances were right, and no wrong answer suggests it.
  4. *Not sure:* anything else.
- **New** marks just the children who have a need only in the follow-up. Like a group, it doesn't wait for a whole paper. A mistake that's made once in each quiz is no misunderstanding.

These are only tested, as are the order of the needs and how many children have each result.

- **The form offers** the same questions or a number of new ones, and everybody or only the children who are in any group.
- **A follow-up is compared** only with its first quiz, as that is now, and never changes it. Progress lists a child by their name in the follow-up, if they're in it.
- **A match lasts** through Undo, and through a whole run of changes, of which each is proved by itself. Nobody is matched twice.
- **A child who's added is matched as soon as they can be,** which is looked for whenever the follow-up is opened or changed. One whose namesake was already matched stays another child, even if that one is then removed from the follow-up.
- **The first quiz's skills and mistakes** are offered while tagging.

### Text boxes

It's proved that two mistakes never share a row under "Mistakes to look for", and that passing a row on to a new name leaves the others their own. These are only tested.

- **What you click or type** acts on the note or the mistake that you chose.
- **A box is saved** when it's left, or when the page is. If a click or a tap leaves it, that's at the release, so that nothing moves from under the press. Copy saves it too, and copies the note as it then reads.
- **Merging two mistakes,** by giving one the other's name, keeps both their tips.
- **A mistake's boxes stay with it** as the list changes, under its new name if it's renamed or merged. So Tab from a name reaches its own tip, or the merged one's. They also stay if its only use is retyped on a question's card as a new name. If that's emptied, or retyped as another mistake, its boxes go, and you're in no other.

### Saved quizzes

These are proved.

- **Changing or deleting a quiz** leaves the others alone, except for a deleted quiz's follow-ups, which then stand alone and keep their answers. A quiz is deleted only after a yes.
- **Opening a backup** changes no quiz that's already here. Afterwards each of its quizzes is here, and each of its follow-ups is linked to a copy of its first quiz.

These are only tested.

- **The quiz that's deleted** is the one that you were asked about, and the question warns of its follow-ups.
- **A backup** keeps the matches, and opening it again adds nothing. A follow-up in it is already here only if what it follows is the same too, so an older first quiz comes back with its own copy of each follow-up.
- **Undo** covers the last 300 changes to the open quiz, until the page is reloaded, another quiz is opened, another tab changes this one or the quiz that it follows is deleted.

## Limits

**Names and notes**

- The check for names knows only the names that have been in the register, as they were spelled there. It misses a nickname or a misspelling ("Tommy" for Tom), another spelling ("Juergen" for Jürgen), a name whose ending changes ("Машей" for Маша), and a child who's listed by a number or was never listed.
- A name such as "Sam, Leo's twin" or "Sam/Leo's twin" isn't seen to have a reminder, and goes home unchecked.
- A wording that was typed as a private reminder, before notes had examples, is quoted like any other. Only names are checked.

**Typing**

- Letters go nowhere after My quizzes is closed, until you click the grid.
- On an upright phone, the first tap moves the keypad.
- When you type over a paper, Enter keeps the old answers that are left.
- Removing the last question can turn a child's skipped questions into ones that they never reached.
- Undo on another screen can take back an answer that you typed.
- Retyping a mistake on a question's card doesn't move its tip. Renaming it under "Mistakes to look for" does.

**Follow-ups**

- After a follow-up of the made-up class, New quiz offers that class's names, and keeps "Ms Rivera" as the signature. After a follow-up for a group, it offers only that group.
- A follow-up doesn't warn of a doubtful key in its first quiz. It takes the keys and tips as they are when it starts, and no later correction. A mistake or a skill that's then reworded in only one of the two quizzes no longer matches.
- Swapping two children's names doesn't swap their matches.
- A child who's removed from the first quiz is a removed name there, so their other names are held out of their own note in the follow-up.

**Printing and saving**

- The notes print in one go, a page each, and the screen warns to print on one side only. A printer that uses both sides puts two families' notes on one sheet.
- A staircase of 20 questions is cut off on upright A4.
- A half-typed paper looks finished in the spreadsheet.
- A reload opens the quiz that any tab opened last, which may not be the one that you were typing.
- A backup's older copy of a quiz looks like the newer one in My quizzes.
- A New quiz or Follow up form that hasn't been submitted isn't kept.

## The code

    stet run --watch    # serves the page, and rebuilds it as you edit
    stet prove          # proves the claims
    stet test           # runs the tests, some of them in Chromium
    stet release        # writes the site to site/dist

It's all in site/src. The rules have no vars or views.

| Subject | Files |
|-|-|
| A quiz as it was typed | `quiz`, its part `following` for a follow-up, `numbering` and `library` |
| Typing into it | `typing`, `finder`, `labels`, `text_field`, `row_keys`, `spelling` and `namesakes` |
| What the answers show | `marking`, `staircase`, `doubts`, `misunderstandings`, `skills` and `groups` |
| What a follow-up shows | `outcome` and `progress` |
| Notes | `report` and `note`. `other_names` says whose names stay out, with the help of `names` and `brackets` |

`store` has the saved quizzes, the cursor and Undo, `drafts` has what's being typed in a box, and `findings` derives what's shown. `mistake_rows`, `presses`, `double_taps` and `stray_presses` keep the focus or a click with what it was aimed at. `app` leads to the six screens.

Tests lie beside the file that they test, and those of the Notes screen are split by subject into `notes_*.tests`. `helpers.tests` has the steps that they share, `fixtures.tests` has the quizzes, and `readme.tests` follows [Your first quiz](#your-first-quiz).

The page uses Stet's look, icons, dialog, toasts, menus, tooltips, shortcuts, combobox, uploads and undo, and extra/data_table for the marks by skill. It leaves these parts.

- **extra/data_table's grid,** for typing. It edits a record's fields and waits for Enter, where this needs one key per answer and a column per question. The arrow keys do use its `cells` rules.
- **extra/data_table,** for the staircase. That sorts its columns as well as its rows, slides each cell to its place, and has a line drawn over it.
- **extra/data_table,** for Progress. Each need is a short list on a card, as in Groups, with nothing to sort or filter, and a card stays in one piece on paper.
- **widgets/tabs,** since the screens are links, so that Back and a reload work.
