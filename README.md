# Six Keys for Braille

A braille drill for sighted parents and helpers. It teaches uncontracted Unified English Braille in nine lessons, from the letters a to e up to short messages, and tells you what kind of mistake you've made. It runs in the browser, with no server, and keeps your progress there.

It's written in Stet, whose pages are experimental. It has only been tried in Chromium, with simulated keys and touches, and no braille teacher has reviewed it.

    stet run --watch    # serves it at http://127.0.0.1:8080
    stet test           # needs Node 22.15 or later, and Chromium
    stet release        # writes the site to site/dist

## Using it

- **Write.** Rest your fingers on S D F and J K L, which are dots 3 2 1 and 4 5 6. Press a cell's keys together, and let go. Enter shows a hint, and Escape abandons a chord, and any other that's begun before all the keys are up. A button that you've tabbed to keeps Enter and the space bar, until you press a dot's key or click anywhere.
- **Enter at the end of a line** does no harm. When a line of a lesson or a review has just been finished, be it the warm-up or the last, the first Enter is passed over, and the page says that a second shows a hint or, on the results, goes on. Enter acts at once after any chord or answer on the new line, and at the start of a round or a note. An ignored space changes nothing, an Enter that's held down is one press, and *Show me* always works at once.
- **The drawn keys** work with fingers or a mouse. If your keyboard can't report six keys at once, turn on *One key at a time*: each key latches down, and the space bar releases them.
- **Read.** Type what the highlighted cells say.
- **Cells and progress** has the whole chart and your mix-ups, and starts a review of them.
- **Your note** coaches you through words of your own, and then draws them as a pattern for a brailler, or mirrored for a slate. It offers suggestions only while you've typed nothing of your own.
- **A word in capitals,** of two letters or more, takes the capital sign twice before its first letter, and none before the rest. Each such word takes its own pair, however many follow one another. A single capital, as in "I" or "Mia", keeps its one sign. The pair is two chords and two cells of a row, and leaving out either is a *Forgotten capital sign*. It's in the chart, and in no lesson.
- **While you chord a note,** the current character, the coach and the keys are on the screen together, in any window from 390 by 664 or 1366 by 650 up, and the keys never move. The paper shows as many rows as fit, from one left edge, follows the current character, and counts the characters that you've written. In a short window, the screen's heading makes way for the rows.
- **Read it back** is a sheet for any cells that you like, and shows what they say. Nothing is corrected. The space bar writes a blank cell, Enter ends a row, the arrow keys or a click move the cursor, and Backspace takes out what's before it. There are drawn keys for Enter, Backspace, left and right. While a dot is down or latched, those keys and clicks do nothing. The sheet holds 300 cells, row ends included, and is kept in the browser. The cursor and the keys stay on the screen together, as in a note. After each edit or move, the plain text shows the line that the cursor is in.
- **Two capital signs on a sheet,** just before a letter, make capitals of the letters from there up to the first cell that isn't a letter, or the row's end. They're obeyed even if they weren't needed. Two at the very end are both shown as waiting, and of three or more, only the last two are a pair.
- **Contractions and other symbols aren't read.** A cell is *unread* if the lessons don't teach it, if it's a sign that isn't, alone or in such a pair, just before a cell that it can go with, or if it's punctuation where a note would refuse it. It's marked, stands in the text as its braille character, and ends a number. Put the cursor just after it, and the coach says why. A sign at the very end is shown as waiting. A contraction that uses a letter's cell, such as b for "but", is read as that letter.
- **Check my copy,** under a note's pattern, opens an empty sheet of the same kind. Enter the cells from your paper, and press *Check*. Any run of blank cells and row ends is one space, and those at either end don't count. If the copy isn't right, the page shows what she'd read, and marks and lists the fewest cells to change, put in or take out. Pressing one in the list takes the cursor there. Any edit takes the verdict down until you check again.

## The rules that it keeps

Each rule says which part of it is proved, and which is only tested. These gaps are shared by all of them:

- **What the page draws and says is only tested.** That includes the coach's explanations, the hints, the marks on a sheet and the pattern that you emboss. So a mistake can have the right name and a wrong explanation.
- **The alphabet is only tested:** that each letter, digit and mark has the standard's dots, and that text is turned into the right characters and back. Where a proof speaks of a reader, that's a model, in reader.stet, which uses the page's own alphabet.
- **The proofs are of the source, and trust Stet to build it for the browser.** Its pages are experimental, and its build for the browser is known to get one comparison wrong (see *The code*). No proof rules out a step that stops with an error.

The files that are named are in site/src/rules, apart from site/src/app.stet. Its five claims cover every handler, and rest on Stet's experimental model of a page.

**A chord becomes one cell only when all its keys are released, after Escape too.** (hands.stet, app.stet)
- Proved: The last release gives the cell, and no earlier one does. The cell has every dot that was pressed and not unlatched, and none is left for the next chord. Every cell that's written comes from such a release.
- Also proved: No chord is written while the page is waiting, after Escape, for keys to come up. Of the keys that it knows to be down, the last release ends that wait, and no earlier one does.
- Only tested: That Escape starts that wait, that the page knows which keys are down, and that no dot from the wait is left for the next chord. That the wait ends wherever a release could go unseen: on a shortcut, the browser's menu, a hidden tab, or the window's losing the focus.
- Also only tested: That keys, touches and clicks make the right presses and releases, and that each chord is then written once. That a chord is abandoned on Escape, a shortcut, an interrupted touch, a change of screen or of mode, a hidden tab, or the window's losing the focus.

**Number and capital signs are required.** (braille.stet, attempt.stet)
- Proved: Every line in a lesson, a review or a note has just the signs that a reader needs to get its characters back. In writing, a character is finished only by its signs and then its own cell. In reading, it's finished only by giving exactly that character. A hint never supplies a sign or moves the line on.

**A word in capitals has the same cells wherever it's asked for, drawn or checked, and any other note has the cells that it had before.** (braille.stet, note.stet, attempt.stet)
- Proved: Capitals in a row get two capital signs before the first, and no other sign. A capital alone gets one. The first letter is finished only after both signs. No note that's accepted has capitals in a row beside a small letter.
- Only tested: That no other use of capitals gets a note refused, and that a note with no capitals in a row is accepted as before, with the same cells. Both are tried on every note of up to five characters from a set of seven.

**A mistake is called a mirror image only when the dots reflect exactly,** left to right, and then it always is. (mistake.stet, attempt.stet)
- Proved: The whole rule, in writing and in reading.
- Also proved: A row shift, an upside-down cell, missing dots, extra dots and spacing are each named exactly when that's how the two cells differ, with three exceptions. A mirror image or a row shift isn't also called upside down. Going straight to a character is called forgetting its sign. And dots that come late are added to the incomplete cell before them.
- Also proved: A finger is called late exactly when it comes soon after an incomplete cell, and brings just the dots that were missing. At most one mistake is counted at each cell, under a name that the coach was given.
- Only tested: That soon means 300 ms, that the mistake which counts is the first, which sign a misreading is blamed on, and when a sign is one too many.
- Checked at each load: Saved progress is refused if it has a mirror image that doesn't reflect exactly. The other kinds of mistake aren't checked then.

**What the coach says a cell reads as is what she would read there,** which is what *Read it back* would show for it after the cells before it. (advice.stet)
- Only tested: The whole rule, by leaving out each single sign of every line in the lessons, and of every note of up to five characters from a set of seven.

**Words are chosen for your mix-ups.** (progress.stet, choice.stet, round.stet)
- Proved: Recording a mistake, other than spacing, opens a mix-up. If any line that the round hasn't used has the cell that you missed in an open mix-up, the next line has such a cell. The reason that's given for a line is always an open mix-up, and a line with both of its cells is preferred.
- Only tested: Which cells count as right and when a mix-up clears, that the commonest comes first, which lessons a review draws on, and that the page records each character and chooses from your latest progress.

**One Enter after each finished line never changes your score, your tallies or your mix-ups.** (round.stet, attempt.stet)
- Proved: The first Enter after a finished line is passed over. It shows no hint, leaves the results up, and changes nothing else in the round. A second Enter acts, and so does one at the start of a round, or after a chord, an answer or a hint on the new line.
- Only tested: That an Enter counts once however long it's held, and that nothing is saved for it. That an ignored space changes none of this, and that Enter acts at once in a note.

**A character whose hint was shown never counts as right at the first try.** (attempt.stet)
- Proved: After a hint, the character ends as not right at the first try, and its own cell as missed, whether it's written or read.
- Only tested: That outside a warm-up no hint is drawn without being counted, and that the score and the tallies follow from how each character ended.

**Every cell on a sheet is either read or marked unread, and a note's cells read back as that note.** (readback.stet, reader.stet, note.stet)
- Proved: No cell or row end is dropped, repeated or moved. A cell is read just as the reader would read it, and is unread where the reader can't. The cells of any note that the page accepts read back as that note's characters, whether a space is written as a blank cell or as a row's end.
- Only tested: The reason that's given for an unread cell. The tests also compare the text with a second reader, which has an alphabet of its own.

**A copy is called right only when its cells are the note's, spaces apart. Otherwise, making just the listed changes makes it right.** (difference.stet, note_copy.stet)
- Proved: The whole rule, for the cells that are on the sheet now, with both signs of a word in capitals. The list is in order, and each change is about the cells that it marks. A changed cell that's called a mirror image, a row shift or the like really is one. Any edit takes the verdict down, and moving the cursor doesn't.
- Only tested: That a right copy is always called right, and that no shorter list would do, which is tried against every shorter list for short notes. Also the rule for ties, which sign or character a change is blamed on, the names of missing and extra cells, and that the copy is checked against the note on the pattern.

**Nothing that you write on a sheet changes your scores, tallies or mix-ups.** (app.stet)
- Proved: A chord reaches a lesson only while Practice is showing.
- Only tested: That Enter on a sheet shows no hint in a lesson, that the saved progress stays as it was, and that a copy leaves the free sheet alone.

**An edit to a sheet changes only what you asked it to.** (sheet.stet, app.stet)
- Proved: A cell goes in at the cursor unless the sheet is full, and there are never more than 300. Backspace takes out just what's before the cursor, and moving the cursor changes no cell. *Clear* acts only after you've said yes, though going *Back* from a copy drops it without asking.
- Only tested: Where the cursor goes, and that a dot that's down holds off the other keys.

**A pass takes 85%, and stays until you erase your progress.** (round.stet, progress.stet, app.stet)
- Proved: A score passes exactly when it's at least 85%, and a later score never takes a pass away. *Erase my progress* acts only after you've said yes.
- Only tested: Counting up the score, and saving it.

**A pattern for a slate is the note from behind.** (note.stet)
- Proved: Each row is the brailler's row backward, with each cell mirrored.
- Only tested: Breaking the note into those rows.

**The pattern is for the tool that you last chose.** A first visit starts with the brailler's. The choice is kept in the browser, and is shared by its tabs.
- Only tested: The whole rule, through a copy, other screens, other notes, a reload and erasing your progress.

The rest is only tested: that lessons use only what's been taught, what follows a round, saving, the notice of unreadable progress, a note's limits, fitting a lesson, a note or a sheet to the window, and that a lesson's keys stay put.

## Decisions where the brief is silent

- Every capital and every number needs its sign, in every lesson. The first five lessons have neither. After a digit, a to j need the letter sign, as in "7am".
- A period or a comma inside a number doesn't end it, so 1.5 and 1,000 take one number sign. The punctuation lesson teaches that, and the coach gives it as the reason when a second number sign is written there.
- The coach says what a cell *reads as* only when its sign was forgotten. A hint, or "You wrote “f” in place of “d”", only names cells, by their small letters, or by their digits where a digit is due.
- A reflection from top to bottom, such as f and h, is called *upside down* and not a mirror image.
- A finger is *late* if it lands within 300 ms of the others lifting. The two pieces count as one mistake, and never as the cell.
- After Escape, the page waits for the six keys and the space bar, drawn ones included, and with *One key at a time* too. Meanwhile Enter ends no row on a sheet, though the arrows, Backspace and hints still work. If the page may have missed a release, it takes every key to be up, even one that's still held. A key that goes down again is taken to have come up first, which no test can try.
- A line waits for the right answer, and only the first mistake at each cell is counted. A space before anything of a line has been written or read is ignored.
- All lessons are open. A pass takes 85% of a round's characters right at the first try, with no hint. Warm-ups and your own notes aren't counted. Reloading starts a new round.
- A mistake is saved only when its character is finished. It isn't listed until then, and reloading or changing lessons first drops it.
- If saved progress can't be read, the page starts afresh, and says so in a notice that stays until you dismiss it or erase your progress. The notice comes back at each load until new progress has been saved, or you erase it. Either keeps the old text under "six-keys.progress.unread". A save that was edited by hand gets no further checks.
- A mix-up is shared by writing and reading, and clears when its cell is right three times in a row. A digit counts as the letter whose cell it uses.
- A sign is judged apart from its letter. It's right if it's written before any hint, or if it's read as what it makes: any capital after a capital sign, and any digit after a number sign.
- A note is refused if it needs rules that the page doesn't have, such as accents, or punctuation other than a hyphen before a word. It has at most 80 characters, and a word has to fit a slate's 28 cells.
- **For capitals, a word is a run of letters,** since any other cell ends the pair's effect. So "DON'T" has the pair before D and one sign before T, "BYE-BYE" has two pairs, and "I'M" and "U.S." have one sign for each letter. "TV's", "MP3" and "7AM" each have one pair.
- A run of letters that has both capitals in a row and a small letter is refused. The page has no sign to end the capitals in "TVs", and a note has no rule for starting them partway, as in "iOS".
- A capital sign inside a word in capitals is *A sign too many*, unless its dots say more, as anywhere else: in place of u to z, which have dot 6, it's an *Incomplete cell*. A copy with one sign before each capital is read as capitals, but isn't the note's cells, so it isn't called right.
- On a phone, a lesson's keys may take one scroll to reach. They then stay put through the round. In any window from 390 by 664 up, no lesson or review is wider than the window, and the reason for a line shows in full. Where there's no room for both, the line that was just finished is cut short or left out.
- On a sheet, the capital sign and the letter sign go with any letter, and the number sign with a to j, whether or not they were needed. Punctuation other than a hyphen is unread at the start, and just after a space, a row's end or a hyphen. After an unread cell it's read, since that may be a contracted word.
- Up and Down go by the rows that Enter ended, and past the first or the last to that end of the sheet. A click puts the cursor after a cell, or before it from the cell's left third. A click or a tap on the print, or on a warning mark, does what one on the cell just below it does. The arrows and Backspace repeat while they're held.
- **Where several lists of changes are as short,** the page works back from the end, and at each cell takes the first of these that still gives a shortest list: leave it, change it, put one in after it, take it out. Once it has put a cell in, it goes on putting them in there for as long as it can.
- A space isn't listed if the other changes leave it beside another or at an end, where it doesn't count. So a stray word costs only its own cells.
- The free sheet and its cursor are shared by the browser's tabs, and erasing your progress leaves them. If the saved sheet can't be read, it starts empty, with no notice.
- A copy starts empty each time that it's opened, and a reload drops it. Moving the cursor isn't an edit, and nor is a key that changes nothing.

## Known limits

- After a click beside a round's results, Enter doesn't go on. The button does.
- With forced colors, a sheet has no cursor, and the current character has no highlight.
- If a dot's key is let go unseen under the browser's menu, its chord stays open, and the next chord writes nothing. Escape frees the keys.
- When a chord comes in three quick pieces, only the last is named as late.
- "OK" copied as 6, 135, 6, 13 lists the right "o" as a cell to change.
- A no-break space gets a note refused, with nothing to see in the message.

## The code

site/src/rules has plain types and functions, site/src/state has the vars and handlers, and site/src/views has the markup and its styles. The page tests are in site/src.

Test an optional `Symbol` with `is some(:space)`, and not `== some(:space)`. In Stet 56's build for the browser, that comparison was true of every character, though it's right in a plain test.

The page uses Stet's look, icons, tabs, dialog, toasts, tooltips and data table. It leaves widgets/shortcuts, which acts when a key goes down, while a chord ends when its keys come up. It leaves extra/diff_view, which compares text and not dots, and the diff library, which has no changed item and no spaces that don't count. The notice of unreadable progress is the look's alert, since a toast that stayed would lie over the keys.
