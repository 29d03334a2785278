// The screen where the learner drafts a note, chords it, and gets it ready to emboss.
import ../rules/braille { print_of }
import ../state/screens
import ../state/notepad
import ./desk { NoteDesk, SheetCount, SheetDesk }
import ./note_card { NoteCard }

const ideas: List<Text> = ["I love you. Dad", "Look under your pillow!", "Only 3 more sleeps."]

pub view OwnNote() {
  <div class="note" class.at-desk={notepad.stage is :chording | :checking}>
    <hgroup>
      <h2>"A note in your own words"</h2>
      <p>
        if notepad.stage == :checking {
          "Chord the cells that are on your paper, mistakes and all, and then press Check."
        } else {
          "Chord it here with the coach beside you, and get a pattern to copy on a brailler or a slate."
        }
      </p>
    </hgroup>
    match notepad.stage {
      :drafting => <Draft/>
      :chording => <Chording/>
      :finished => <NoteCard glyphs={notepad.attempt.glyphs}/>
      :checking => <Checking/>
    }
  </div>
}

view Draft() {
  <form class="paper stack" on.submit={screens.begin_note()}>
    <label>
      "What would you like to say?"
      <input autocomplete="off" value={notepad.draft} on.input={notepad.set_draft(value)}/>
    </label>
    if notepad.problem is some(problem) { <p class="danger" role="alert">{problem.message()}</p> }
    // An idea replaces the draft for good, so none is offered beside the learner's own words.
    if notepad.draft.is_blank() or ideas.has(notepad.draft) {
      <div class="row">
        <span class="muted">"Or try"</span>
        for idea in ideas {
          <button type="button" class="small" on.click={notepad.set_draft(idea)}>{idea}</button>
        }
      </div>
    }
    <footer><button class="primary">"Braille it"</button></footer>
  </form>
}

view Chording() {
  (done, total) = (notepad.attempt.done.size, notepad.attempt.glyphs.size)

  <NoteDesk attempt={notepad.attempt}>
    <div class="margin">
      <button class="small ghost" on.click={notepad.redraft()}>"Change the words"</button>
      <p class="how-far eyebrow">
        <progress aria-label="Characters written" value={done} max={total}></progress>
        "{done} of {total}"
      </p>
      <button class="small ghost" on.click={notepad.finish()}>"Skip to the pattern"</button>
    </div>
  </NoteDesk>
}

view Checking() {
  embossed = notepad.embossed

  <SheetDesk sheet={embossed.sheet} verdict={embossed.verdict}>
    <div class="tools">
      <button class="small ghost" aria-label="Back to the pattern" on.click={notepad.finish()}>
        "Back"
      </button>
      <SheetCount sheet={embossed.sheet}/>
      <button
        class="small primary"
        on.click={
          notepad.check_copy()
          screens.focus_desk()
        }
      >
        "Check"
      </button>
    </div>
    <p class="meant">
      <span class="eyebrow">"Your note: "</span>
      <span>{print_of(embossed.glyphs)}</span>
    </p>
  </SheetDesk>
}
