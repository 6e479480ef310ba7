# Reviews

## 2027-01-09, of d1700ea

I drove the built page in Chromium, with keys, mouse and touch.

- Random quizzes with follow-ups (about 60 pairs) agreed with a separate model of README.md's rules on scores, mix-ups, examples, groups, doubts, surprising misses and Progress.
- Nothing went wrong with two tabs, a backup opened twice or cut short, or Copy and Print straight after typing. With the browser's storage full, changes aren't saved, and the page says so. The made-up class's 22 notes print on 22 pages.
- No screen took over 1.2 s with 35 children and 100 questions, or with a line of 200 follow-ups.
- I also double-clicked the buttons that rename or remove things, and gave the check for names some 60 spellings.

### Bugs, worst first

**1. A double click on “… isn't a child” forgets a second name, and a real child goes into another's note.**
- *Input:* Start a quiz with Ada, Tom and Well (a slip for Will), and type the key and the papers. Rename Well to Will, and remove Tom. On Notes, give Ada the line "She worked well with Tom." It's held back, with one button, “Well” isn't a child. Double-click that.
- *Right:* Only "Well" is forgotten, and the line stays out because of Tom, as it does after one click. A note mentions no other child, and she never asked to forget Tom.
- *Seen:* Both names are forgotten, with no message. Ada's note has "She worked well with Tom.", on the screen and when copied. It takes two Undos to get both back.

**2. A reminder in the register goes home unless its brackets are round.**
- *Input:* A quiz with "Sam - Leo's twin", "Mia [Leo's cousin]" and "Leo", all typed.
- *Right:* Neither Sam's note nor Mia's mentions Leo, as SPEC.md says, or at least she's warned. An earlier ticket called this a fault for "Sam (Leo's twin)", though it asked only for round brackets. README.md's Limits don't give it.
- *Seen:* "Dear family of Sam - Leo's twin," and "Dear family of Mia [Leo's cousin],", and the same again beside each score. There's no warning.

**3. After two mistakes are merged, the tip that's typed next goes to a third.**
- *Input:* The key is AAAA, Ada has BBAA and Ben AABB. B suggests "Counts on" in Q1, "Counts onn" in Q2, and "Takes away" in Q3 and Q4. Under "Mistakes to look for", correct "Counts onn" to "Counts on", press Tab to reach its tip, and type "Use coins."
- *Right:* It's the tip for Counts on, as it would be after any other rename.
- *Seen:* The focused box becomes the tip for Takes away. Ben's note has "To try at home: Use coins." under Takes away, and Ada's has no tip. If that box already has a tip, the new words are run on to it.

**4. A real class's notes are signed by the made-up teacher.**
- *Input:* On a first visit, try Follow up on the made-up class. Then press New quiz, replace the names with your own, and type the papers.
- *Right:* The notes have no signature, as when New quiz is pressed on the made-up class itself. She never typed one, and the form doesn't show one.
- *Seen:* Every note ends "Best wishes, Ms Rivera".

### For the owner to decide

I saw each of these. They follow README.md, or it doesn't say, but each could hurt.

- **An old private wording goes home.** "easy one, the weak table always flunk it" is quoted to parents. Nothing warns her on a quiz that was saved when the box was a reminder.
- **A word problem can cost the example.** With Ada in the class and Q1 worded "Ada has 7 apples", Ben gets none, though he made the same mistake in Q2, "8 + 6". She's shown why.
- **Some real names pass the check.** "蓮さん" goes home with 田中蓮 in the class, since a given name of one character isn't looked for. So does "Jia Xin" with Jiaxin.
- **A key that's corrected in a first quiz stays wrong in a follow-up on the same questions.** Nothing says that the two now differ.
- **Rewording a mistake in only one of the two quizzes** makes its children Not checked, for "Fewer than two chances", and a child who still makes it is listed as New.
- **Swapping two names in a follow-up,** to mend two papers that were typed in each other's lines, keeps the old matches. Progress then has Ben as Still there for a need that was Ada's. Nothing shows or changes a match.
- **Removing the last question can turn skips into "never reached".** With the key AAAA, `A--A` is 1 out of 3 if Q4 is left out, but 1 out of 1 if it's removed, and the note says that two questions weren't reached.
- **New quiz offers only part of the class** when the open quiz is a follow-up for the children in a group. A child who isn't listed isn't kept out of the notes.
- **A backup's older copy of a quiz looks the same as the newer one** in My quizzes, so the wrong one could be deleted. Bringing back a deleted first quiz doesn't link it to the follow-up that's still here.
- **Undo goes back 300 changes,** and each letter is one, which is half a pile of 30 papers with 20 questions.

## 2027-01-09, a second review, of ce4d2d1

The code is the same as above, so those findings stand. I drove the built page in Chromium, and looked at what that review didn't list: Find or add a child, where the focus and a click land, phone layouts, the spreadsheet, and printing other than the notes.

- About 9,000 random clicks and keys, shared between two tabs, caused no panic.
- Typed answers outlasted a killed browser. A quiz that lacks the newer fields opens, and saved text that's cut short is reported and kept aside.
- The spreadsheet quotes commas and disarms formulas. Groups print whole, and notes print black on white in dark mode.
- Five screens (all but Progress) fit a phone 360 pixels wide. With 250 quizzes saved, a letter takes 66 ms.

### Bugs, worst first

**1. Finding a child by their exact name overwrites another child's paper, if the names differ only by an accent.**
- *Input:* Start a quiz of four questions with Sean, Seán and Ben. Type the key AAAA and Sean's ABCD. Press `/`, type "Seán", press Enter, and type DDDD.
- *Right:* Seán has DDDD, and Sean keeps ABCD. README.md says that accents count, and she typed the name exactly.
- *Seen:* Sean's paper becomes DDDD and Seán's stays empty, with no warning. Enter picks whichever is first in the register, and does so for Anh and Ánh, and Hùng and Hưng too.
- *Also:* With Zoë in the class, "Zoe" gets no Add, though New quiz takes both names. Enter goes to Zoë's finished paper, and the newcomer's answers replace hers.

**2. Copy can do nothing, and leave another child's note on the clipboard.**
- *Input:* On the made-up class's Notes, in a window 1280 by 800, copy Ben's note. Type "A lovely week." as your own line for Ben. Without leaving that box, scroll down a little and click Copy on Elif's note, which is the one below.
- *Right:* Elif's note is copied.
- *Seen:* Ben's note grows by the new line, Elif's button moves, and the click is lost. The only sign is that no "Copied" message comes. The clipboard still has "Dear family of Ben,", with his score and mix-up, to be pasted to Elif's family. A tap does the same on a tablet and a phone. Copy on a note in the same row works.

**3. A click in one mistake's tip can put her in another's.** This is like bug 3 above, but needs no rename or merge.
- *Input:* On Questions, have B suggest "Takes away" in Q3 and Q4. Type "Counts on" for Q1's B, and go straight from that box to click the tip for Takes away. Type "Use blocks."
- *Right:* It's the tip for Takes away, which is the box that she clicked.
- *Seen:* The box becomes the tip for Counts on, and "Use blocks." is saved there. Takes away has no tip.

**4. A printed staircase loses the scores and the hardest questions.**
- *Input:* A quiz of 20 questions and 28 children. On Staircase, use the browser's Print, on upright A4.
- *Right:* Every question and each child's score is on paper, as with 16 questions.
- *Seen:* The grid is cut off in its 19th column, above a printed scroll bar. The rest of the questions and the whole Score column are on no page.

### For the owner to decide

I saw each of these. They follow README.md, or it doesn't say, but each could hurt.

- **A follow-up doesn't warn of a doubtful key in its first quiz.** Six children all chose B in two questions keyed A, and both keys were doubted. Neither the Follow up form, nor the follow-up's Progress or Notes, said so. Progress had six Cleared, and a note said that a mix-up had cleared up, which that child may never have had.
- **Letters go nowhere after My quizzes is closed with Done,** as after saving a backup halfway through a pile. There's no message, and a Space opens My quizzes again. Clicking Answers while already there also takes the focus from the grid.
- **Enter keeps the old answers when a paper is typed over.** Over ABCD, "AA" and Enter gives AACD and 2 out of 4, not 2 out of 2. The help beside the grid says "The rest of this paper is blank".
- **Undo on another screen changes an answer without saying so.** One Ctrl+Z on Notes took back the last letter typed, and a score in a note fell from 2 to 1.
- **A reload can change the quiz.** With Science open, look at Maths in a second tab and close it. Go on typing Science, and reload. Maths opens, with the same names and a cursor ready on an empty paper.
- **On a phone held upright, the first tap moves the keypad** by up to 180 pixels, which is three rows of keys. A second tap in the same place types nothing.
- **A follow-up for a group doesn't offer the rest of the class** in Find or add a child. Adding "Ben" for Ben Cole makes another child, and "Ben tried hard." is held out of his own note.
- **A half-typed paper looks finished in the spreadsheet.** Two right answers typed of four give 2 out of 2 with 0 not reached, and 100% under Marks by skill.
- **A skill's capitals can't be corrected by retyping** once two questions have it. "Adding" goes back to "adding" in each, and parents read that.
- **More real spellings pass the check for names:** "Juergen" for Jürgen, "サクラ" for さくら, and the one-letter given name "Ý" for Nguyễn Như Ý.
