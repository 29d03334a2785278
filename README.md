# Six Keys for Braille

A braille drill for sighted parents and helpers. It teaches uncontracted Unified English Braille in nine lessons, from the letters a to e up to short messages, and tells you what kind of mistake you've made. It runs in the browser, with no server, and keeps your progress there.

It's written in Stet, whose pages are experimental. It has only been tried in Chromium, with simulated keys and touches, and no braille teacher has reviewed it.

    stet run --watch    # serves it at http://127.0.0.1:8080
    stet test           # needs Node 22.15 or later, and Chromium
    stet release        # writes the site to site/dist

## Using it

- **Write.** Rest your fingers on S D F and J K L, which are dots 3 2 1 and 4 5 6. Press a cell's keys together, and let go. Enter shows a hint, and Escape abandons a chord. A button that you've tabbed to keeps Enter and the space bar, until you press a dot's key or click anywhere.
- **Enter at the end of a line** does no harm. When a line of a lesson or a review has just been finished, be it the warm-up or the last, the first Enter is passed over, and the page says that a second shows a hint or, on the results, goes on. Enter acts at once after any chord or answer on the new line, and at the start of a round or a note. An ignored space changes nothing, an Enter that's held down is one press, and *Show me* always works at once.
- **The drawn keys** work with fingers or a mouse. If your keyboard can't report six keys at once, turn on *One key at a time*: each key latches down, and the space bar releases them.
- **Read.** Type what the highlighted cells say.
- **Cells and progress** has the whole chart and your mix-ups, and starts a review of them.
- **Your note** coaches you through words of your own, and then draws them as a pattern for a brailler, or mirrored for a slate. It offers suggestions only while you've typed nothing of your own.
- **A word in capitals,** of two letters or more, takes the capital sign twice before its first letter, and none before the rest. Each such word takes its own pair, however many follow one another. A single capital, as in "I" or "Mia", keeps its one sign. The pair is two chords and two cells of a row, and leaving out either is a *Forgotten capital sign*. It's in the chart, and in no lesson.
- **While you chord a note,** the current character, the coach and the keys are on the screen together, in any window from 390 by 664 or 1366 by 650 up, and the keys never move. The paper shows as many rows as fit, from one left edge, follows the current character, and counts the characters that you've written. In a short window, the screen's heading makes way for the rows.
- **Read it back** is a sheet for any cells that you like, and shows what they say. Nothing is corrected. The space bar writes a blank cell, Enter ends a row, the arrow keys or a click move the cursor, and Backspace takes out what's before it. There are drawn keys for Enter, Backspace, left and right. While a dot is down or latched, those keys and clicks do nothing. The sheet holds 300 cells, row ends included, and is kept in the browser. The cursor and the keys stay on the screen together, as in a note.
- **Two capital signs on a sheet,** just before a letter, make capitals of the letters from there up to the first cell that isn't a letter, or the row's end. They're obeyed even if they weren't needed. Two at the very end are both shown as waiting, and of three or more, only the last two are a pair.
- **Contractions and other symbols aren't read.** A cell is *unread* if the lessons don't teach it, if it's a sign that isn't, alone or in such a pair, just before a cell that it can go with, or if it's punctuation where a note would refuse it. It's marked, stands in the text as its braille character, and ends a number. Put the cursor just after it, and the coach says why. A sign at the very end is shown as waiting. A contraction that uses a letter's cell, such as b for "but", is read as that letter.
- **Check my copy,** under a note's pattern, opens an empty sheet of the same kind. Enter the cells from your paper, and press *Check*. Any run of blank cells and row ends is one space, and those at either end don't count. If the copy isn't right, the page shows what she'd read, and marks and lists the fewest cells to change, put in or take out. Pressing one in the list takes the cursor there. Any edit takes the verdict down until you check again.

## The rules that it keeps

The proofs are of the functions in site/src/rules, apart from four in app.stet that cover every handler. They're about calls that return, and those four rest on Stet's experimental model of a page.

**A chord becomes one cell only when all its keys are released.** (chord.stet, app.stet)
- Proved: The last release always gives the cell. It has every dot that was pressed and not unlatched, and none is left for the next chord. Every cell that the page writes is one that such a release gave.
- Only tested: That keys, touches and clicks make the right presses and releases, and that each chord is then written once. That a chord is abandoned on Escape, a shortcut, an interrupted touch, a change of screen or of mode, a hidden tab, or the window's losing the focus.

**Number and capital signs are required.** (braille.stet, attempt.stet)
- Proved: Every line on the desk, in a lesson, a review or a note, has its signs. A reader who has only the cells gets back just the characters that were meant, and needs every sign to do so. A character is finished only by its own cell, after every sign that it needs, and is read only by giving exactly that character. Neither a hint nor any other method of an attempt can supply a sign or move the line on.
- Only tested: That each symbol has the standard's dots, and that text is split into the right symbols. The reader is a model, in reader.stet, which uses the page's own table of letters.

**A word in capitals has the same cells wherever it's asked for, drawn or checked, and any other note has the cells that it had before.** (braille.stet, note.stet, attempt.stet)
- Proved: When text is brailled, capitals in a row get the pair before the first and no other sign, and a capital alone gets one sign. No note that's accepted has capitals in a row beside a small letter. The first letter is finished only after both signs, and a copy is checked against both.
- Only tested: That the line, the hints and both patterns draw those cells, and what the coach says of them. That a note is refused for its capitals only if it mixes them so, and that one with no capitals in a row is accepted as before, with the same cells. Those two are tried on every note of up to five characters from a set of seven.

**A mistake is called a mirror image only when the dots reflect exactly,** left to right, and then it always is. (mistake.stet, attempt.stet)
- Proved: That, in writing and in reading. A row shift, an upside-down cell, missing dots, extra dots and spacing are also named exactly when that's how the two cells differ, with three exceptions: a mirror image or a row shift isn't also called upside down, going straight to a symbol is called forgetting its sign, and a late piece is added to the cell before it. A finger is called late exactly when it comes soon after an incomplete cell and brings just the dots that were missing. At most one mistake is counted at each cell, under a name that the coach was given.
- Only tested: That soon means 300 ms, that the mistake which counts is the first, which sign a misreading is blamed on, and when a sign is one too many.
- Checked at run time: A saved mirror image has to reflect exactly, or the saved progress isn't loaded. The other kinds aren't checked as they're loaded.

**Words are chosen for your mix-ups.** (progress.stet, choice.stet, round.stet)
- Proved: Recording a mistake, other than spacing, opens a mix-up. If any line that's still on offer has the cell that was needed in an open mix-up, the line that's dealt has such a cell. The reason that's given is always an open mix-up, and a line with both of its cells is preferred.
- Only tested: Which cells count as right and when a mix-up clears, that the commonest comes first, which lessons a review draws on, and that the page records each character and deals from the latest progress.

**One Enter after each finished line never changes your score, your tallies or your mix-ups.** (round.stet, attempt.stet)
- Proved: Once any line of a round is finished, the next Enter is passed over. It shows no hint, leaves the results up, and changes nothing else in the round. A second Enter acts, and so does one at the start of a round, or after a chord, an answer or a hint on the new line.
- Only tested: That the page gives the round each Enter once, however long it's held, and saves nothing for it. That an ignored space never reaches the round, and that Enter acts at once in a note.

**A character whose hint was shown never counts as right at the first try.** (attempt.stet)
- Proved: After a hint, the character ends as not right at the first try, with its own cell missed, whether it's written or read.
- Only tested: That outside a warm-up the page draws a hint only when the attempt has one, and that the score and the tallies are counted from how each character ended.

**Every cell on a sheet is either read or marked unread, and a note's cells read back as that note.** (readback.stet, reader.stet, note.stet)
- Proved: The reading has every cell and row end once, in order. Each is read exactly where the model reader reads it, and as the same symbol, and is otherwise unread. The cells of any note that the page accepts read back as just that note's symbols, with a blank cell or a row's end for each space.
- Only tested: The reason that's given for an unread cell, when the coach gives it, and turning the symbols into text. The model reader uses the page's table of letters, so the tests compare the text with a second reader that has its own.

**A copy is called right only when its cells are the note's, spaces apart. Otherwise, making just the listed changes makes it right.** (difference.stet, note_copy.stet)
- Proved: Both, for the cells as they stand on the sheet. The list is in order, each change is about the cells that it marks, and a changed cell is named as the coach names it in a lesson. Any edit takes the verdict down, and no other command does.
- Only tested: That no shorter list would do, and so that a right copy is always called right. That's against a search of every shorter list, for short notes. Also the rule for ties, the names of missing and extra cells, the words and marks that show each change, and that the copy is checked against the note on the pattern.

**Nothing that you write on a sheet changes your scores, tallies or mix-ups.** (app.stet)
- Proved: A chord reaches a lesson only while Practice is showing.
- Only tested: That Enter on a sheet shows no hint in a lesson, that the saved progress stays as it was, and that a copy leaves the free sheet alone.

On a sheet, it's proved that there are never more than 300 cells, that a cell goes in at the cursor unless the sheet is full, that Backspace takes out just what's before the cursor, that moving the cursor changes no cell, and that *Clear* acts only after you've said yes. Where the cursor goes, and that a dot that's down holds off the other keys, are only tested.

It's also proved that a score passes exactly when it's at least 85%, that adding a score never takes a pass away, that a row for a slate is the same row backward with each cell mirrored, and that the page calls its function to erase progress only after you've said yes.

The rest is only tested: that lessons use only what's been taught, counting up a score and when it's saved, what follows a round, saving, the notice of unreadable progress, checking and wrapping a note, fitting it or a sheet to the window, that a lesson's keys stay put, and all that the page draws and says.

## Decisions where the brief is silent

- Every capital and every number needs its sign, in every lesson. The first five lessons have neither. After a digit, a to j need the letter sign, as in "7am".
- A period or a comma inside a number doesn't end it, so 1.5 and 1,000 take one number sign. The punctuation lesson teaches that, and the coach gives it as the reason when a second number sign is written there.
- A reflection from top to bottom, such as f and h, is called *upside down* and not a mirror image.
- A finger is *late* if it lands within 300 ms of the others lifting. The two pieces count as one mistake, and never as the cell.
- A line waits for the right answer, and only the first mistake at each cell is counted. A space before anything of a line has been written or read is ignored.
- All lessons are open. A pass takes 85% of a round's characters right at the first try, with no hint. Warm-ups and your own notes aren't counted. Reloading starts a new round.
- A mistake is saved only when its character is finished. It isn't listed until then, and reloading or changing lessons first drops it.
- If saved progress can't be read, the page starts afresh, and says so in a notice that stays until you dismiss it or erase your progress. The notice comes back at each load until new progress has been saved, or you erase it. Either keeps the old text under "six-keys.progress.unread". A save that was edited by hand gets no further checks.
- A mix-up is shared by writing and reading, and clears when its cell is right three times in a row. A digit counts as the letter whose cell it uses.
- A sign is judged apart from its letter. It's right if it's written before any hint, or if it's read as what it makes: any capital after a capital sign, and any digit after a number sign.
- A note is refused if it needs rules that the page doesn't have, such as accents, or punctuation other than a hyphen before a word. It has at most 80 characters, and a word has to fit a slate's 28 cells.
- **For capitals, a word is a run of letters,** since any other cell ends the pair's effect. So "DON'T" has the pair before D and one sign before T, "BYE-BYE" has two pairs, and "I'M" and "U.S." have one sign for each letter. "TV's", "MP3" and "7AM" each have one pair.
- A run of letters that has both capitals in a row and a small letter is refused. The page has no sign to end the capitals in "TVs", and a note has no rule for starting them partway, as in "iOS".
- A capital sign inside a word in capitals is *A sign too many*, unless its dots say more, as anywhere else: in place of u to z, which have dot 6, it's an *Incomplete cell*. A copy with one sign before each capital is read as capitals, but isn't the note's cells, so it isn't called right.
- On a phone, a lesson's keys may take one scroll to reach. They then stay put through the round.
- On a sheet, the capital sign and the letter sign go with any letter, and the number sign with a to j, whether or not they were needed. Punctuation other than a hyphen is unread at the start, and just after a space, a row's end or a hyphen. After an unread cell it's read, since that may be a contracted word.
- Up and Down go by the rows that Enter ended, and past the first or the last to that end of the sheet. A click puts the cursor after a cell, or before it from the cell's left third. The arrows and Backspace repeat while they're held.
- **Where several lists of changes are as short,** the page works back from the end, and at each cell takes the first of these that still gives a shortest list: leave it, change it, put one in after it, take it out. Once it has put a cell in, it goes on putting them in there for as long as it can.
- A space isn't listed if the other changes leave it beside another or at an end, where it doesn't count. So a stray word costs only its own cells.
- The free sheet and its cursor are shared by the browser's tabs, and erasing your progress leaves them. If the saved sheet can't be read, it starts empty, with no notice.
- A copy starts empty each time that it's opened, and a reload drops it. Moving the cursor isn't an edit, and nor is a key that changes nothing.

## The code

site/src/rules has plain types and functions, site/src/state has the vars and handlers, and site/src/views has the markup and its styles. The page tests are in site/src.

The page uses Stet's look, icons, tabs, dialog, toasts, tooltips and data table. It leaves widgets/shortcuts, which acts when a key goes down, while a chord ends when its keys come up. It leaves extra/diff_view, which compares text and not dots, and the diff library, which has no changed item and no spaces that don't count. The notice of unreadable progress is the look's alert, since a toast that stayed would lie over the keys.
