// The screen that shows every cell, and how the learner is doing with them.
import ../rules/progress { clean_tries_to_clear }
import ../state/drill
import ./chart { Chart }
import ./kind_bars { KindBars }
import ./mix_up_table { MixUpTable }

pub view Report() {
  <div class="stack">
    <MixUps/>
    <Chart tallies={drill.progress.tallies}/>
  </div>
}

view MixUps() {
  mix_ups = drill.progress.mix_ups

  <section class="sheet stack">
    <header class="row">
      <hgroup>
        <h2>"Your mix-ups"</h2>
        <p>"Each one steers the choice of words until you get its cell right {clean_tries_to_clear} times in a row."</p>
      </hgroup>
    </header>
    if mix_ups.is_empty() {
      <p>"None so far. When you take one cell for another, the pair will be listed here."</p>
    } else {
      <div class="findings">
        <div class="pairs"><MixUpTable mix_ups={mix_ups}/></div>
        <div class="totals">
          <h3 class="eyebrow">"By kind"</h3>
          <KindBars counts={mix_ups.map(mix_up => (mix_up.slip.kind, Int(mix_up.times)))}/>
        </div>
      </div>
    }
  </section>
}
