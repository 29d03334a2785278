// The screen that shows every cell, and how the learner is doing with them.
import widgets/dialog
import ../rules/progress { clean_tries_to_clear }
import ../state/drill
import ../state/screens
import ./chart { Chart }
import ./kind_bars { KindBars }
import ./mix_up_table { MixUpTable }

action ask_to_erase() {
  skip if running

  detail = "Your passes, mix-ups and counts will be removed from this browser."
  if await dialog.confirm(
    "Erase your progress?",
    detail: detail,
    accept: "Erase",
    is_destructive: true,
  ) {
    drill.erase_progress()
    screens.start(:a_to_e, :writing)
  }
}

pub view Report() {
  <div class="stack">
    <MixUps/>
    <Chart tallies={drill.progress.tallies}/>
    <footer class="row">
      <p class="muted">"Your progress is kept in this browser, and goes nowhere else."</p>
      <button class="ghost end" on.click={ask_to_erase()}>"Erase my progress"</button>
    </footer>
  </div>
}

view MixUps() {
  mix_ups = drill.progress.mix_ups

  <section class="paper stack">
    <header class="row">
      <hgroup>
        <h2>"Your mix-ups"</h2>
        <p>
          "Each one steers the choice of words until you get its cell right {clean_tries_to_clear} times in a row."
        </p>
      </hgroup>
      if not drill.progress.troubles().is_empty() {
        <button class="primary" on.click={screens.review(drill.round.direction)}>
          "Practice my mix-ups"
        </button>
      }
    </header>
    if mix_ups.is_empty() {
      <p>"None so far. When you take one cell for another, the pair will be listed here."</p>
    } else {
      <div class="findings">
        <div class="pairs"><MixUpTable mix_ups={mix_ups}/></div>
        <div class="totals">
          <h3 class="eyebrow">"By kind"</h3>
          <KindBars counts={mix_ups.map(mix_up => (mix_up.slip.kind, Int(mix_up.times)))}/>
        </div>
      </div>
    }
  </section>
}
