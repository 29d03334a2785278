// The cell that was wanted beside the one that was given, with a hint of how they're related.
import icons { Icon }
import ../rules/cell { Cell, blank }
import ../rules/mistake { Slip }
import ./drawn_cell { DrawnCell }

pub view Comparison(slip: Slip) {
  <div class="comparison">
    <figure class="wanted">
      <DrawnCell cell={slip.wanted} is_numbered={true}/>
      <figcaption>"Needed"</figcaption>
    </figure>
    <div class="relation" class.mirror={slip.kind == :mirror}>
      match slip.kind {
        :mirror => {}
        :upside_down => <Icon name={icons.arrow_down_up}/>
        :row_shift => <ShiftArrow is_down={slip.wanted.rows_to(slip.given) is some(1 | 2)}/>
        :late_finger => <Icon name={icons.timer}/>
        else => <Icon name={icons.equal_not}/>
      }
    </div>
    <figure class="given">
      <DrawnCell cell={slip.given} marked={at_fault(slip)} is_numbered={true}/>
      <figcaption>"Yours"</figcaption>
    </figure>
  </div>
}

view ShiftArrow(is_down: Bool) {
  <span role="img" aria-label={if is_down { "moved down" } else { "moved up" }}>
    <Icon name={if is_down { icons.arrow_down_right } else { icons.arrow_up_right }}/>
  </span>
}

// Where just a dot or two is wrong, only those are picked out.
fn at_fault(slip: Slip) -> Cell {
  match slip.kind {
    :incomplete | :late_finger | :extra_dots | :other =>
      slip.wanted.minus(slip.given).plus(slip.given.minus(slip.wanted))
    :no_number_sign | :no_capital_sign | :no_letter_sign => blank
    else => slip.given
  }
}
