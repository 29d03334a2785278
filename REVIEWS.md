# Reviews

Of the bugs below, only the second review's third is still open. The owner has settled the questions: the choice of a pattern now stays, and the rest are to be as they are.

## 2027-01-08, at 05bf5f4

Four bugs, all in what the page shows or says. None gives a wrong cell, score or verdict. Each was seen in Chromium, in both `stet run` and the release build.

### Bugs, worst first

**1. A sheet's plain text hides what's being written, and jumps back to the top.**
- Input: At 390 by 664, in *Read it back*, chord "Dear Dad,", "I love you", "see you at home" and "Mia", with Enter between them. Scroll the plain text down to "Mia", and chord 235.
- Right: The text shows the place that's being written, or at least stays where it was scrolled to. Reading her note is what the screen is for.
- Seen: Only the first two rows show. After the scroll, the next chord throws the text back to "Dear Dad,". If the sheet has an unread cell before the cursor, the text goes to that cell instead. At 1366 by 650 it's the same from the fourth row on.

**2. The coach gives a false reading for a capital from A to J just after a digit.**
- Input: Chord the note "4B", or "Room 4B", as far as 3456, 145. Then leave out the capital sign, and chord 12.
- Right: Without the sign, that cell is the digit 2, since the number hasn't ended. *Check my copy* says of the same cells that she'd read "42".
- Seen: "Without the capital sign, that reads as “b” and not “B”." So a slip that changes the room number is taught as one of case alone. "5.A" does the same.

**3. A click on a cell's print, or on its warning mark, sends the cursor to the end of the row.**
- Input: On a cleared sheet, write 2346, space, 14, 1, 2345, which reads "⠮ cat". Click the warning triangle over the first cell. Then click the "c", and press Backspace.
- Right: The cursor goes beside that cell, as it does for a click on the dots just below. The coach then says why the first cell is unread, and Backspace takes out the c.
- Seen: Both clicks put the cursor after the t. The coach explains nothing, and Backspace leaves "⠮ ca".

**4. A sheet breaks short words across lines.**
- Input: At 1366 by 650, in *Read it back*, chord "Look under your pillow tonight".
- Right: "tonight" goes whole to the next line, as a word does in a note and on the pattern. Someone who's comparing the sheet with paper will take the break for a space.
- Seen: "Look under your pillow ton", and then "ight".
- To reproduce it, use a browser. In a plain test, `lay_out` keeps the same kind of words whole, so the built page doesn't do what its source says.

### For the owner to decide

These look deliberate, and README.md gives the rule behind each.
- **Back drops a copy without asking.** Enter a copy, press *Back* to look at the pattern, and open *Check my copy* again: it's empty. That can be over 100 chords, and *Clear* does ask.
- **A saved sheet that can't be read goes without a word.** With its text cut short, the sheet opens empty, though unreadable progress gets a notice.
- **A needless capital sign before u to z is an Incomplete cell.** In "TV", a 6 before the V gets "You left out dots 1-2-3", and so does a third 6 in "YOU", with other dots. The coach never says that the pair still holds, though the ticket's own examples have such letters.
- **"OK" copied as 6, 135, 6, 13** is listed as two cells to change, beside "She'd read “OK”". The second, "A sign too many", says to change a 6 to "o".
- **Contractions that use a letter's cell aren't marked.** 6, 24, space, 123, space, 13456, which is "I like you", reads "I l y" with no unread cell.
- **The Capitals lesson says that each capital has its sign,** which a note in capitals now marks as a mistake.

### Tried, and found right

- All 63 wrong chords at every letter, mark and sign, and at a space, against a separate model of the mistakes' names.
- 60 random sheets, half of them full, against a separate reader. 126 copies of five notes, one of them 80 characters long, against a separate count of the fewest changes.
- A round of every lesson in both directions, with a space and an Enter after each line. Each scored 100%, and the passes outlasted a reload.
- A mix-up through the next line, a reload, a review and erasing. Keys pressed while *Clear* is asking, and two tabs on one sheet.
- Odd notes: accents, emoji, curled quotes, loose marks, mixed capitals, and one too long for a note or a row. The slate's pattern, printed from dark mode.
- A long note in capitals and its copy in 13 windows, from 390 by 664 to 1920 by 1080, with and without the notice of unreadable progress.

No other browser and no real phone was tried.

## 2027-01-08, second review, at a8acc86

Three more bugs, each seen in Chromium in both `stet run` and the release build. The first can cost a learner a mistake, and the other two are small. The code hasn't changed since the review above, so its four still stand.

### Bugs, worst first

**1. On a phone, "Chosen for…" widens a lesson, and pushes the key for dot 6 off the screen.**
- Input: At 390 by 664 with a touch screen, open *Capitals*, scroll to the keys, and write the warm-up. Begin line 1 with dot 3, the capital sign's mirror image, and then write the line correctly.
- Right: All six keys stay where they were. README.md says that on a phone they "stay put through the round".
- Seen: Line 2 is "Chosen for telling the capital sign from the apostrophe", and the page grows to 493 pixels wide. Dot 6, which that line needs, is wholly off the screen until you swipe the paper sideways. A tap where it was presses dot 5, which is scored and saved as a *Row shift*. It lasts until the mix-up clears, and comes back in a review after a reload.
- Also seen, in the release build: Just forgetting the capital sign moves dot 6 by 30 pixels, and cuts it off at the edge. Writing f for "!" in *Punctuation* leaves 8 pixels of it. In *Read*, the keys i, r and z go off the screen. In *Short messages*, with "!" and "." mixed up, the page also overflowed windows 600 and 1024 wide.

**2. The coach gives a false reading for a digit just after a word in capitals.**
- Input: Chord the note "MP3" as far as 6, 6, 134, 1234. Then leave out the number sign, and chord 14.
- Right: That reads as "C", since the two capital signs still hold. *Check my copy* says of the same cells that she'd read "MPC".
- Seen: "Without the number sign, that reads as “c” and not “3”." This is like bug 2 above, with the two signs changing places.

**3. After a click beside the results, Enter doesn't go on, though the page says that it will.**
- Input: Finish a round, and press Enter once. Click the page's empty margin, as you might to come back to the window, and press Enter again.
- Right: The next round starts, as README.md and the results both say.
- Seen: "Press Enter again to go on." stays up, and three more Enters do nothing. The button still works.

### For the owner to decide

- **The slate's pattern turns back into the brailler's.** Choose *For a slate*, and look at another screen, or at *Check my copy*. On your return it's *For a brailler*, and says so. Someone who's partway through punching could miss that, and go on with unmirrored cells.
- **High contrast hides the place.** With forced colors, the current character has no highlight, though *Read* says "Type what the highlighted braille says". A sheet has no cursor.
- **One character of a later lesson puts all the lessons before it in every review.** After one character of *Short messages*, a review of d and f from lesson 1 dealt "Grandma comes on Friday." Only erasing your progress undoes that.
- **Caps Lock costs a beginner marks in *Read*.** In lesson 1, "B" for b is *A sign too many*, and is saved as a mix-up with the capital sign, which isn't taught until lesson 6.
- **A pasted no-break space gets a note refused** with "The lessons don't cover “ ”", which shows nothing to take out.
- **The notice that a save has failed lies over the drawn Enter, Backspace and arrows** on a phone, until it's dismissed.

### Tried, and found right

- 40 rounds and reviews in both directions, with random mistakes, hints and reloads: 1,596 characters. Every score, tally and mix-up agreed with a separate model, and each line that gave a reason had the cell of an open mix-up.
- 4,000 random edits and cursor moves on one sheet, up to a full one, against a separate model. The cursor was in view each time that it was checked, and a reload never changed the reading.
- 60 spoiled copies, mended by following only the list's words and the numbered marks. Each became the note.
- 25 random long notes: both patterns' rows, and *Copy the braille*, against a separate translator.
- A long note, its copy and a sheet in 136 windows each, with the coach correcting. Lessons 6 to 9 in ten windows, which is how bug 1 showed. At 320 wide, a late finger's explanation also moves the keys.
- The table of 40 mix-ups, sorted and paged, and its totals. Storage that's blocked or full, erasing from another tab, editing a draft in the middle and by an input method, and a draft of a million characters.

No other browser, real phone or screen reader was tried. The widths in bug 1 will vary a little with the font.
