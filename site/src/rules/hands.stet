// The keys that the learner is really holding down, whether or not they're part of a chord.
import ./chord { Holder }

// After Escape, whatever they do is abandoned until they're all up.
pub type Hands { pub readonly down: List<Holder> = [], pub readonly is_abandoning: Bool = false }
  // The keys are never dead once they're all up.
  claim if @is_abandoning { not @down.is_empty() }
  // Until then, nothing brings them back to life.
  claim every pub method { @is_abandoning or @down.is_empty() or not old @is_abandoning }
  claim every pub method except [abandon] { old @is_abandoning or not @is_abandoning }

pub fn Hands.new() -> Hands {
  claim result.down.is_empty()

  Hands {}
}

pub fn Hands.put_down(edit self, holder: Holder) {
  claim every other: Holder {
    @down.has(other) == (other == holder or (old @down).has(other))
  }

  if not @down.has(holder) { @down.push(holder) }
}

pub fn Hands.lift(edit self, holder: Holder) {
  claim every other: Holder {
    @down.has(other) == (other != holder and (old @down).has(other))
  }

  @down.retain(other => other != holder)
  if @down.is_empty() { @is_abandoning = false }
}

pub fn Hands.abandon(edit self) {
  claim @down == old @down and @is_abandoning == not @down.is_empty()

  @is_abandoning = not @down.is_empty()
}
