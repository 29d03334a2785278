// The six keys, laid out as they are on a brailler. They light up, and can be touched or clicked.
import icons { Icon }
import ../rules/cell { Cell, Dot }
import ../rules/hands { Key }
import ../rules/sheet { Command }
import ../state/input
import ../state/keys
import ./drawn_cell { DrawnCell }

// The keys for the `guide` cell are ringed. A sheet has keys to edit it with too.
pub view Brailler(guide: Cell?, is_for_sheet: Bool = false) {
  <div class="machine">
    <div class="keys">
      for dot in reverse 1..=3 { <DotKey dot={dot} guide={guide}/> }
      <div class="middle">
        <DrawnCell cell={keys.hands.dots} class="preview"/>
        <KeyButton
          which={:space}
          class="bar"
          class.ready={keys.is_latched}
          class.down={keys.hands.is_in_chord(:keyboard(:space))}
        >
          if keys.is_latched { "Release" } else { "Space" }
        </KeyButton>
      </div>
      for dot in 4..=6 { <DotKey dot={dot} guide={guide}/> }
    </div>
    <div class="foot">
      if is_for_sheet {
        <CommandKey command={:move(:left)} aria-label="Left">
          <Icon name={icons.arrow_left}/>
        </CommandKey>
        <CommandKey command={:move(:right)} aria-label="Right">
          <Icon name={icons.arrow_right}/>
        </CommandKey>
      }
      <label>
        <input
          type="checkbox"
          role="switch"
          checked={keys.is_latching}
          on.change={keys.set_latching(checked)}
        />
        "One key at a time"
      </label>
      if is_for_sheet {
        <CommandKey command={:backspace} aria-label="Backspace">
          <Icon name={icons.delete}/>
        </CommandKey>
        <CommandKey command={:write(:row_end)} aria-label="Enter">
          <Icon name={icons.corner_down_left}/>
        </CommandKey>
      }
    </div>
  </div>
}

view DotKey(dot: Dot, guide: Cell?) {
  is_down = keys.hands.dots.has(dot)

  <KeyButton
    which={:dot(dot)}
    class="dot"
    class.down={is_down}
    class.ringed={guide?.has(dot) == true}
    aria-label="Dot {dot}"
    aria-pressed={is_down}
  >
    <b>"{dot}"</b>
    <span>{keys.cap(dot)}</span>
  </KeyButton>
}

view CommandKey(command: Command, children: view(), ...button) {
  <button
    type="button"
    class="plain key command"
    tabindex="-1"
    on.mousedown.prevent={}
    on.click={input.command(command)}
    ...
  >
    children()
  </button>
}

// These buttons stand for keys that the keyboard already has, so they never take the focus. A
// touch makes no click either, which could land on whatever replaces the desk after the last cell.
view KeyButton(which: Key, children: view(), ...button) {
  <button
    type="button"
    class="plain key"
    tabindex="-1"
    on.mousedown.prevent={}
    on.touchstart.prevent={}
    on.contextmenu.prevent={}
    on.pointerdown={input.pointer_down(which, event)}
    on.pointerup={input.pointer_up(which, event)}
    on.pointerleave={keys.pointer_leave(event)}
    on.pointercancel={keys.interrupt(:touch_canceled)}
    ...
  >
    children()
  </button>
}
