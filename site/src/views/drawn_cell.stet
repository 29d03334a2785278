import ../rules/cell { Cell, all_dots, blank }
import ../rules/wording { dot_list }

// The `marked` dots are drawn in the color of a mistake, whether they're raised or not.
pub view DrawnCell(cell: Cell, marked: Cell = blank, is_numbered: Bool = false, ...svg) {
  <svg
    class="cell"
    class.numbered={is_numbered}
    viewBox="0 0 40 60"
    role="img"
    aria-label={dot_list(cell)}
    ...
  >
    for dot in all_dots {
      x = if dot <= 3 { 11 } else { 29 }
      y = 12 + 18 * ((dot - 1) % 3)
      is_raised = cell.has(dot)

      <g class.raised={is_raised} class.marked={marked.has(dot)}>
        <circle cx={x} cy={y} r={if is_raised or is_numbered { 6.5 } else { 2.0 }}/>
        if is_numbered {
          <text x={x} y={y + 3}>"{dot}"</text>
        } else if is_raised {
          <ellipse cx={x - 2} cy={y - 2} rx="2" ry="1.6"/>
        }
      </g>
    }
  </svg>
}
