# Six Keys for Braille

This page teaches a sighted parent to write notes that a blind child can read. You press six keys together, one for each dot, and a coach tells you what kind of mistake you've made. Nine lessons take you from the letters a to e up to short messages, in uncontracted Unified English Braille. The page then draws a note of your own as a pattern to emboss.

It runs in the browser, with no server, and keeps your progress there. It has only been tried in Chromium, with simulated keys and touches, and no braille teacher has reviewed it.

## Running it

You need Stet, and Node 22.15 or later. Run this, and open http://127.0.0.1:8080.

    stet run --watch

1. Rest your fingers on S D F and J K L, which are dots 3 2 1 and 4 5 6. The first lesson asks for "abcde".
2. Press F and let go, which writes a. Press F and D together and let go, which writes b. That's a *chord*. F and J write c.
3. Now make a mistake, and chord F, D and J for d. The coach calls it a *Mirror image*, and says: "You wrote “f” in place of “d”. The left and right columns have changed places." Chord F, J and K to put it right.
4. Open *Your note*, type "Hi", and press *Braille it*. Chord L for the capital sign, then F, D and K for the h, and then D and J for the i.
5. The pattern for a brailler appears, which is ⠠⠓⠊. A slate is punched from behind, so *For a slate* shows ⠑⠚⠄ at the right of the row.

If you're stuck, *Show me* gives a hint. If your keyboard can't report six keys at once, turn on *One key at a time*, so that each key latches down and the space bar releases them. The drawn keys work with fingers or a mouse.

In a lesson, *Read* has you type what the highlighted cells say. *Cells and progress* has the whole chart and your mix-ups, and starts a review of them. *Read it back* is a sheet that says what any cells mean, and *Check my copy*, under a pattern, compares the cells on your paper with your note.

## What's proved, and what's only tested

It's proved, for every input, that a chord becomes a cell only when its last key comes up, that no number sign or capital sign can be skipped, and that a mistake is called a mirror image exactly when the dots reflect. It's also proved that a note's cells read back as that note, and that making the listed changes to a copy makes it right. The next section says just what's proved of each rule.

Everything that the page draws and says is only tested, including the coach's explanations and the pattern that you emboss. So a mistake can have the right name and a wrong explanation. The alphabet is only tested too: that each character has the standard's dots, and that text is turned into the right characters and back. Where a proof speaks of a reader, that's a model which uses the page's own alphabet.

The proofs are of the source. They trust Stet's experimental model of a page, and its build for the browser, which is known to get one comparison wrong (see *The code*). No proof rules out a step that stops with an error.

## Rules that must always hold

**A chord becomes one cell only when all its keys are released.** (hands.stet, app.stet)
- Proved: The last release gives the cell, and no earlier one does. The cell has every dot that was pressed and not unlatched, and none is left for the next chord. Every cell that's written comes from such a release.
- Only tested: Keys, touches and clicks make the right presses and releases, and each chord is written once. A chord is dropped on a shortcut, an interrupted touch, a change of screen or of mode, a hidden tab, or a loss of the window's focus.

**Escape drops the chord, and nothing is written until all the keys are up.** (hands.stet, app.stet)
- Proved: While the page waits, no chord is begun or written. Of the keys that it knows to be down, the last release ends the wait, and no earlier one does. A key that goes down again is taken to have come up first.
- Only tested: Escape starts the wait, for the six keys and the space bar, drawn ones included, and with *One key at a time* too. Meanwhile Enter ends no row, though the arrows, Backspace and hints work. Wherever a release could go unseen, the page takes every key to be up, even one that's still held. That's on a shortcut, the browser's menu, a hidden tab, or a loss of the window's focus.

**Number and capital signs are required.** (braille.stet, attempt.stet)
- Proved: Every line in a lesson, a review or a note has just the signs that a reader needs to get its characters back. In writing, a character is finished only by its signs and then its own cell. In reading, it's finished only by giving exactly that character. A hint never supplies a sign or moves the line on.
- Only tested: The first five lessons have no signs. A period or a comma inside a number doesn't end it, so 1.5 and 1,000 take one number sign, as the punctuation lesson and the coach both say. After a digit, a to j need the letter sign, as in "7am".

**A word in capitals takes two capital signs, wherever it's asked for, drawn or checked.** A word here is a run of letters, so "DON'T" has the pair before D and one sign before T, "BYE-BYE" has two pairs, and "MP3" has one. (braille.stet, note.stet, attempt.stet)
- Proved: Capitals in a row get the pair before the first, and no other sign. A capital alone gets one. A note is refused if capitals in a row touch a small letter, as in "TVs" or "iOS".
- Only tested: No other use of capitals gets a note refused. The pair is two chords and two cells of a row, and it's in the chart but in no lesson. Leaving out either sign is a *Forgotten capital sign*. One more inside the word is *A sign too many*, unless its dots say more, so in place of u to z it's an *Incomplete cell*. A copy with one sign before each capital reads as capitals, but isn't called right.

**A mistake is called a mirror image only when the dots reflect exactly,** left to right, and then it always is. (mistake.stet, attempt.stet)
- Proved: That holds in writing and in reading. A row shift, an upside-down cell such as f for h, missing dots, extra dots and spacing are also each named exactly when that's how the two cells differ, with four exceptions. A mirror image or a row shift isn't also called upside down. Going straight to a character is called forgetting its sign. Dots that come late are added to the incomplete cell before them. And a space is ignored until something of the line has been written or read.
- Also proved: A finger is called late exactly when it comes soon after an incomplete cell, and brings just the dots that were missing. The pieces never count as the cell. At most one mistake is counted at each cell, under a name that the coach was given.
- Only tested: Soon means within 300 ms of the others lifting, and the mistake that counts is the first. Which sign a misreading is blamed on, and when a sign is one too many, are only tested too.
- Checked at each load: Saved progress is refused if it has a mirror image that doesn't reflect exactly. The other kinds of mistake aren't checked then.

**What the coach says a cell *reads as* is what *Read it back* would show there.** (advice.stet)
- Only tested: That holds for each single sign in the lessons and in short notes. The coach gives a reading only when a sign was forgotten. Otherwise it names cells by their small letters, or by their digits where a digit is due.

**Words are chosen for your mix-ups.** (progress.stet, choice.stet, round.stet)
- Proved: Recording a mistake, other than spacing, opens a mix-up. If any line that the round hasn't used has the cell that you missed in an open mix-up, the next line has such a cell. The reason that's given for a line is always an open mix-up, and a line with both of its cells is preferred.
- Only tested: The page records each character, and chooses from your latest progress, with the commonest mix-up first. A review draws on every lesson up to the furthest that you've practiced. A mix-up is shared by writing and reading, and clears when its cell is right three times in a row. A digit counts as the letter whose cell it uses. A sign is judged apart from its letter, and is right if it's written before any hint, or read as what it makes, such as any capital after a capital sign.

**One Enter after each finished line never changes your score, your tallies or your mix-ups.** Otherwise Enter shows a hint, or goes on from the results. (round.stet, attempt.stet)
- Proved: The first Enter after any line of a lesson or a review is passed over, and changes nothing else in the round. A second Enter acts, and so does one at the start of a round, or after a chord, an answer or a hint on the new line. An ignored space counts as none of those.
- Only tested: The page says what a second Enter will do, and saves nothing for the first. An Enter that's held is one press. *Show me* always acts at once, and so does Enter in a note. A button that you've tabbed to keeps Enter and the space bar, until you press a dot's key or click anywhere.

**A pass takes 85% of a round's characters right at the first try, with no hint.** (attempt.stet, round.stet, progress.stet, app.stet)
- Proved: After a hint, a character ends as not right at the first try, and its own cell as missed. A score passes exactly when it's at least 85%, and a later score never takes a pass away. *Erase my progress* acts only after you've said yes.
- Only tested: Outside a warm-up, no hint is drawn without being counted. The score and the tallies follow from how each character ended, and are saved. Warm-ups and your own notes aren't counted.

**A pattern for a slate is the note from behind.** (note.stet)
- Proved: Each row is the brailler's row backward, with each cell mirrored.
- Only tested: The note is broken into those rows between words. The pattern is for the tool that you last chose, which is a brailler on a first visit.

**Every cell on a sheet is either read or marked unread, and a note's cells read back as that note.** (readback.stet, reader.stet, note.stet)
- Proved: No cell or row end is dropped, repeated or moved. A cell is read just as the reader would read it, and is unread where the reader can't. The cells of any note that the page accepts read back as its characters, whether a space is a blank cell or a row's end.
- Only tested: The reason that's given for an unread cell is right, and the text agrees with a second reader, which has an alphabet of its own.

**An edit to a sheet changes only what you asked it to, and never your progress.** (sheet.stet, app.stet)
- Proved: A cell goes in at the cursor unless the sheet is full, which it is at 300, row ends included. Backspace takes out just what's before the cursor, and moving the cursor changes no cell. *Clear* acts only after you've said yes. A chord reaches a lesson only while *Practice* is showing.
- Only tested: While a dot is down or latched, a sheet's other keys and clicks do nothing. Enter on a sheet shows no hint in a lesson, nothing there changes the saved progress, and a copy leaves the free sheet alone.

**A copy is called right only when its cells are the note's, spaces apart. Otherwise, making just the listed changes makes it right.** Any run of blank cells and row ends is one space, and those at either end don't count. (difference.stet, note_copy.stet)
- Proved: That holds for the cells that are on the sheet now. The list is in order, and each change is about the cells that it marks. A changed cell that's called a mirror image, a row shift or the like really is one. Any edit takes the verdict down, but moving the cursor doesn't, and nor does a key that changes nothing.
- Only tested: The copy is checked against the note on the pattern, and a right one is always called right. No shorter list would do, which is tried in full for short notes. Which sign or character a change is blamed on, and the names of missing and extra cells, are only tested too.

## Other rules

Take these as only tested.

### Lessons and saving
- All lessons are open, and each uses only what's been taught. Reloading starts a new round.
- A mistake is saved and listed only when its character is finished, so reloading or changing lessons before then drops it.
- If saved progress can't be read, the page starts afresh, and says so in a notice that stays until you dismiss it or erase your progress. The notice comes back at each load until new progress is saved, or you erase it. Either keeps the old text under "six-keys.progress.unread".
- The free sheet, its cursor and the choice of a pattern are kept in the browser and shared by its tabs, and erasing your progress leaves them. A saved sheet that can't be read starts empty, with no notice.

### Notes
- A note is refused if it needs rules that the page doesn't have, such as accents, or punctuation other than a hyphen before a word. It has at most 80 characters, and a word has to fit a slate's 28 cells.
- Suggestions are offered only while you've typed nothing of your own.

### Sheets
- Nothing on a sheet is corrected. The space bar writes a blank cell, and Enter ends a row. The arrows and Backspace repeat while they're held, and there are drawn keys for Enter, Backspace, left and right.
- Up and Down go by the rows that Enter ended, and past the first or the last to that end of the sheet. A click or a tap puts the cursor after a cell, or before it from the cell's left third, and one on the print or a warning mark does what one on the cell below it does.
- The capital sign and the letter sign go with any letter, and the number sign with a to j, whether or not they were needed. Two capital signs just before a letter make capitals up to the first cell that isn't a letter, or the row's end. Of three or more, only the last two are a pair. A sign or a pair at the very end is shown as waiting.
- A cell is *unread* if the lessons don't teach it, or if it's a sign with nothing to go with. So is punctuation, other than a hyphen, at the start or just after a space, a row's end or a hyphen. After an unread cell it's read, since that may be a contracted word.
- An unread cell stands in the text as its braille character, and ends a number. With the cursor just after it, the coach says why. Contractions aren't read, so one that uses a letter's cell, such as b for "but", is read as that letter.

### Copies
- A copy is a sheet that starts empty each time that it's opened. *Back* drops it without asking, and so does a reload.
- If it isn't right, *Check* shows what she'd read, and marks and lists the cells to change, put in or take out. Pressing one in the list takes the cursor there.
- A space isn't listed if the other changes leave it where it doesn't count, so a stray word costs only its own cells.
- Where several lists are as short, the page works back from the end, and at each cell takes the first of these that still gives a shortest list: leave it, change it, put one in after it, take it out. Once it has put a cell in, it goes on putting them in there for as long as it can.

### Small windows
- In a note or on a sheet, your place, the coach and the keys are on the screen together in any window from 390 by 664 or 1366 by 650 up, and the keys never move. In a short window, the screen's heading makes way for the rows.
- A note shows as many rows as fit, from one left edge, follows the current character, and counts those that you've written. After each edit or move on a sheet, its plain text shows the cursor's line.
- On a phone, a lesson's keys may take one scroll to reach, and then stay put through the round. From 390 by 664 up, no lesson or review is wider than the window, and the reason for a line shows in full. Where there's no room for both, the line that was just finished is cut short or left out.

## Known limits

- After a click beside a round's results, Enter doesn't go on. The button does.
- With forced colors, a sheet has no cursor, and the current character has no highlight.
- If a dot's key is let go unseen under the browser's menu, its chord stays open, and the next chord writes nothing. Escape frees the keys.
- When a chord comes in three quick pieces, only the last is named as late.
- "OK" copied as 6, 135, 6, 13 lists the right "o" as a cell to change.
- A no-break space gets a note refused, with nothing to see in the message.

## The code

    stet test           # needs Chromium too
    stet prove          # proves the claims
    stet release        # writes the site to site/dist

site/src/rules has plain types and functions, including the files that are named above. site/src/state has the vars and handlers, and site/src/views has the markup and its styles. site/src/app.stet has the claims that cover every handler, and the page tests are beside it. reader.stet, the spec functions and the tests' own alphabets and models repeat the code on purpose, so keep them apart from it.

Test an optional `Symbol` with `is some(:space)`, and not `== some(:space)`. In Stet 56's build for the browser, that comparison was true of every character, though it's right in a plain test.

The page uses Stet's look, icons, tabs, dialog, toasts, tooltips and data table. It leaves widgets/shortcuts, which acts when a key goes down, while a chord ends when its keys come up. It leaves extra/diff_view, which compares text and not dots, and the diff library, which has no changed item and no spaces that don't count. The notice of unreadable progress is the look's alert, since a toast that stayed would lie over the keys.
