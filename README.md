# Six Keys for Braille

A braille drill for sighted parents and helpers. It teaches uncontracted Unified English Braille in nine lessons, from the letters a to e up to short messages, and tells you what kind of mistake you've made. It runs in the browser, with no server, and keeps your progress there.

It's written in Stet, whose pages are experimental. It has only been tried in Chromium, with simulated keys and touches, and no braille teacher has reviewed it.

    stet run --watch    # serves it at http://127.0.0.1:8080
    stet test           # needs Node 22.15 or later, and Chromium
    stet release        # writes the site to site/dist

## Using it

- **Write.** Rest your fingers on S D F and J K L, which are dots 3 2 1 and 4 5 6. Press a cell's keys together, and let go. Enter shows a hint, and Escape abandons a chord.
- **The drawn keys** work with fingers or a mouse. If your keyboard can't report six keys at once, turn on *One key at a time*: each key latches down, and the space bar releases them.
- **Read.** Type what the highlighted cells say.
- **Cells and progress** has the whole chart and your mix-ups, and starts a review of them.
- **Your note** coaches you through words of your own, and then draws them as a pattern for a brailler, or mirrored for a slate.

## The rules that it keeps

These are proved, of the functions in site/src/rules:

- **A chord becomes one cell only when all its keys are released.** The last release always gives the cell. It has every dot that was pressed and not unlatched, and none is left for the next chord. (chord.stet)
- **Number and capital signs are required.** A character is finished only by its own cell, after any sign that it needs, and is read only by giving exactly that character (attempt.stet). The signs are placed so that a reader who has only the cells gets back just the print that was meant (braille.stet). That reader is a model, in reader.stet, which uses the page's table of letters.
- **A mistake is called a mirror image only when the dots reflect exactly,** left to right, and then it always is. Comparing two cells that aren't blank also finds a row shift, missing dots or extra dots exactly when that's how they differ. A finger is called late only if it brought exactly the dots that were missing. (mistake.stet)
- **Words are chosen for your mix-ups.** If any line on offer has the cell that was needed in an open mix-up, the chosen line has such a cell. (choice.stet, progress.stet)
- A row for a slate is the same row backward, with each cell mirrored. (note.stet)

It's also proved that the page calls its function to erase progress only after you've said yes. (app.stet)

The rest is only tested: that each symbol has the standard's dots, that there are no needless signs, that lessons use only what's been taught, how key presses and touches reach a chord, the timing of a late finger, the other kinds of mistake, when a mix-up opens and clears, preferring a word with both confused cells, scores, saving, checking and wrapping a note, and all that the page draws and says.

## Decisions where the brief is silent

- Every capital and every number needs its sign, in every lesson. The first five lessons have neither. After a digit, a to j need the letter sign, as in "7am".
- A reflection from top to bottom, such as f and h, is called *upside down* and not a mirror image.
- A finger is *late* if it lands within 300 ms of the others lifting. The two pieces count as one mistake, and never as the cell.
- A line waits for the right answer, and only the first mistake at each cell is counted. A space before a line's first character is ignored.
- All lessons are open. A pass takes 85% of a round's characters right at the first try, with no hint. Warm-ups and your own notes aren't counted. Reloading starts a new round.
- A mix-up is shared by writing and reading, and clears when its cell is right three times in a row. A digit counts as the letter whose cell it uses.
- A note is refused if it needs rules that aren't taught, such as capitals in a row, accents or punctuation before a word. It has at most 80 characters, and a word has to fit a slate's 28 cells.

## The code

site/src/rules has plain types and functions, site/src/state has the vars and handlers, and site/src/views has the markup and its styles. The page tests are in site/src.

The page uses Stet's look, icons, tabs, dialog, toasts, tooltips and data table. It leaves widgets/shortcuts, which acts when a key goes down, while a chord ends when its keys come up. It leaves extra/diff_view, which compares text and not dots.
