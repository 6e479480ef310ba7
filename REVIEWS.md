# Reviews

## 2027-01-09, of d1700ea

I drove the built page in Chromium, with keys, mouse and touch.

- Random quizzes with follow-ups (about 60 pairs) agreed with a separate model of README.md's rules on scores, mix-ups, examples, groups, doubts, surprising misses and Progress.
- Nothing went wrong with two tabs, a backup opened twice or cut short, or Copy and Print straight after typing. With the browser's storage full, changes aren't saved, and the page says so. The made-up class's 22 notes print on 22 pages.
- No screen took over 1.2 s with 35 children and 100 questions, or with a line of 200 follow-ups.
- I also double-clicked the buttons that rename or remove things, and gave the check for names some 60 spellings.

### Bugs, worst first

**1. A double click on “… isn't a child” forgets a second name, and a real child goes into another's note.**
- *Input:* Start a quiz with Ada, Tom and Well (a slip for Will), and type the key and the papers. Rename Well to Will, and remove Tom. On Notes, give Ada the line "She worked well with Tom." It's held back, with one button, “Well” isn't a child. Double-click that.
- *Right:* Only "Well" is forgotten, and the line stays out because of Tom, as it does after one click. A note mentions no other child, and she never asked to forget Tom.
- *Seen:* Both names are forgotten, with no message. Ada's note has "She worked well with Tom.", on the screen and when copied. It takes two Undos to get both back.

**2. A reminder in the register goes home unless its brackets are round.**
- *Input:* A quiz with "Sam - Leo's twin", "Mia [Leo's cousin]" and "Leo", all typed.
- *Right:* Neither Sam's note nor Mia's mentions Leo, as SPEC.md says, or at least she's warned. An earlier ticket called this a fault for "Sam (Leo's twin)", though it asked only for round brackets. README.md's Limits don't give it.
- *Seen:* "Dear family of Sam - Leo's twin," and "Dear family of Mia [Leo's cousin],", and the same again beside each score. There's no warning.

**3. After two mistakes are merged, the tip that's typed next goes to a third.**
- *Input:* The key is AAAA, Ada has BBAA and Ben AABB. B suggests "Counts on" in Q1, "Counts onn" in Q2, and "Takes away" in Q3 and Q4. Under "Mistakes to look for", correct "Counts onn" to "Counts on", press Tab to reach its tip, and type "Use coins."
- *Right:* It's the tip for Counts on, as it would be after any other rename.
- *Seen:* The focused box becomes the tip for Takes away. Ben's note has "To try at home: Use coins." under Takes away, and Ada's has no tip. If that box already has a tip, the new words are run on to it.

**4. A real class's notes are signed by the made-up teacher.**
- *Input:* On a first visit, try Follow up on the made-up class. Then press New quiz, replace the names with your own, and type the papers.
- *Right:* The notes have no signature, as when New quiz is pressed on the made-up class itself. She never typed one, and the form doesn't show one.
- *Seen:* Every note ends "Best wishes, Ms Rivera".

### For the owner to decide

I saw each of these. They follow README.md, or it doesn't say, but each could hurt.

- **An old private wording goes home.** "easy one, the weak table always flunk it" is quoted to parents. Nothing warns her on a quiz that was saved when the box was a reminder.
- **A word problem can cost the example.** With Ada in the class and Q1 worded "Ada has 7 apples", Ben gets none, though he made the same mistake in Q2, "8 + 6". She's shown why.
- **Some real names pass the check.** "蓮さん" goes home with 田中蓮 in the class, since a given name of one character isn't looked for. So does "Jia Xin" with Jiaxin.
- **A key that's corrected in a first quiz stays wrong in a follow-up on the same questions.** Nothing says that the two now differ.
- **Rewording a mistake in only one of the two quizzes** makes its children Not checked, for "Fewer than two chances", and a child who still makes it is listed as New.
- **Swapping two names in a follow-up,** to mend two papers that were typed in each other's lines, keeps the old matches. Progress then has Ben as Still there for a need that was Ada's. Nothing shows or changes a match.
- **Removing the last question can turn skips into "never reached".** With the key AAAA, `A--A` is 1 out of 3 if Q4 is left out, but 1 out of 1 if it's removed, and the note says that two questions weren't reached.
- **New quiz offers only part of the class** when the open quiz is a follow-up for the children in a group. A child who isn't listed isn't kept out of the notes.
- **A backup's older copy of a quiz looks the same as the newer one** in My quizzes, so the wrong one could be deleted. Bringing back a deleted first quiz doesn't link it to the follow-up that's still here.
- **Undo goes back 300 changes,** and each letter is one, which is half a pile of 30 papers with 20 questions.
