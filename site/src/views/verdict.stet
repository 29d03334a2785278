// Whether a copy is right, and what to do about it if it isn't.
import ../rules/advice
import ../rules/difference { Difference }
import ../state/input
import ../state/screens
import ./comparison { Comparison }
import ./drawn_cell { DrawnCell }

pub view Verdict(differences: [Difference], as_read: Str) {
  <div class="verdict" class.right={differences.is_empty()} role="alert">
    if differences.is_empty() {
      <h3>"Your copy is right."</h3>
    } else {
      <hgroup>
        <h3>{differences.size.with_noun("difference", "differences")}</h3>
        <p>
          if as_read.is_empty() { "She'd have nothing to read." } else { "She'd read “{as_read}”" }
        </p>
      </hgroup>
      <ol>
        for i, difference in differences key i {
          <li><Listed number={i + 1} difference={difference}/></li>
        }
      </ol>
    }
  </div>
}

// Its mark may be rows away, so pressing it takes the cursor there.
view Listed(number: Int, difference: Difference) {
  <button
    class="plain"
    on.click={
      input.command(:move(:to(difference.end)))
      screens.focus_desk()
    }
  >
    <span class="words">
      <b>"{number}. {difference.fix.title()}"</b>
      <span>{advice.for_copy(difference)}</span>
    </span>
    match difference.fix {
      :change(slip, _) => <Comparison slip={slip}/>
      :put_in(cell, _) => <DrawnCell cell={cell} is_numbered={true} class="needed"/>
      :take_out(cell) => <DrawnCell cell={cell} marked={cell} is_numbered={true}/>
    }
  </button>
}
