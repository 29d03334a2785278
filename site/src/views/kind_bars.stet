import ../rules/mistake { Kind }

// A bar for each kind of mistake that's been made, with the commonest first. A kind may be listed
// more than once, and its counts are added up.
pub view KindBars(counts: [(Kind, Int)]) {
  totals = Kind.all.map(kind => (kind, counts.filter(it => it.0 == kind).sum(it => it.1)))
  rows = totals.filter(it => it.1 > 0).sorted_by(it => -it.1)

  <ul class="kinds">
    for (kind, total) in rows key kind {
      <li>
        <span>{kind.title}</span>
        <b>"{total}"</b>
        <div class="length" style.width="{total * 100 / rows[0].1}%"></div>
      </li>
    }
  </ul>
}
