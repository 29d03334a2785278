import site
import widgets/dialog
import widgets/tabs
import widgets/toasts
import widgets/tooltips
import ./rules/attempt { Attempt }
import ./rules/cell { Cell }
import ./rules/hands { Hands }
import ./rules/sheet { Sheet }
import ./state/drill
import ./state/input
import ./state/keys
import ./state/screens { Screen }
import ./views/drawn_cell { DrawnCell }
import ./views/lesson_list { LessonList }
import ./views/own_note { OwnNote }
import ./views/practice { Practice }
import ./views/read_back { ReadBack }
import ./views/report { Report }
import ./views/unread_notice { UnreadNotice }

const config = site.Config { base: "./" }

// Progress is erased only after the learner has agreed to it.
claim before drill.erase_progress() { dialog.confirm returned true }

// Whichever handler writes a cell, it's one that a chord's last release gave in that handler.
claim before Attempt.write(_, stroke) {
  any Hands.release(_, _, _) returned some(made) { made.cell == stroke.cell }
}

// So is every cell on a sheet, which is cleared only after the learner has agreed to it.
claim before Sheet.apply(_, command) {
  match command {
    :write(:cell(written)) => any Hands.release(_, _, _) returned some(made) {
      made.cell == written
    }
    :clear => dialog.confirm returned true
    else => true
  }
}

// After Escape, no chord is written anywhere until the keys are all up.
claim before input.write(_) { not keys.hands.is_waiting }

// A chord reaches a lesson, where it's scored, only while the lessons are showing.
claim before drill.write(_) { screens.current == :practice }

view Page() {
  <div
    class="app"
    class.fitted={screens.work is some(:note | :note_copy | :free_sheet)}
    on.keydown={input.key_down(event)}
    on.keyup={input.key_up(event)}
    on.pointerup={if not event.touch { input.return_to_desk() }}
  >
    <header>
      <DrawnCell cell={Cell.from_unicode('⠿')} class="logo" aria-hidden="true"/>
      <h1>"Six Keys " <span>"for Braille"</span></h1>
      <p class="motto">"Learn to write notes that your child can read."</p>
      <tabs.Tabs
        id="screens"
        aria-label="Screens"
        items={Screen.all}
        selected={screens.current}
        on.select={screens.open(value)}
      >
        view label(screen) { {screen.title} }
      </tabs.Tabs>
    </header>
    <UnreadNotice/>
    <main>
      <tabs.Panel id="screens" class="screen">
        match screens.current {
          :practice => <div class="course"><LessonList/><Practice/></div>
          :progress => <Report/>
          :note => <OwnNote/>
          :read_back => <ReadBack/>
        }
      </tabs.Panel>
    </main>
    <dialog.ConfirmDialog/>
    <toasts.ToastList/>
    <tooltips.Tooltips/>
  </div>
}
