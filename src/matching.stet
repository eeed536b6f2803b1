// Decides whether two words sound alike: whether some way to say one becomes some way to say the
// other, by no more than the allowed number of listed variations.
//
// A word can have millions of sound sequences, so they're never listed. One word becomes a graph
// whose paths are its sequences and their variations, and the other is run through that graph.
import ./sounds { Choices, Part, Sounds }
import ./tables { VariationCount, Variations }

data Swap { from: Sounds, to: Sounds }

// The variations, each in both directions.
pub type Leeway { swaps: List<Swap>, max_swaps: VariationCount }

pub fn Leeway.new(variations: Variations) -> Leeway {
  var swaps = List<Swap>()
  for pair in variations.pairs {
    (one, other) = (sounds.sounds_in(pair.one), sounds.sounds_in(pair.other))
    swaps.push(Swap { from: one, to: other })
    swaps.push(Swap { from: other, to: one })
  }

  Leeway { swaps, max_swaps: variations.max_per_word }
}

// `swaps` is 1 on the first arc of a variation, and otherwise 0.
data Arc { sound: Text, to: Size, swaps: u8 }
data SilentArc { to: Size, swaps: u8 }

// A silent arc always leads to a later node, so one pass in order follows them all.
data Node { arcs: List<Arc> = [], silent_arcs: List<SilentArc> = [] }

// Everything that sounds like one word, as the paths from node 0 to `end`.
pub type Pattern { nodes: List<Node>, end: Size, max_swaps: VariationCount }

// For each node, the fewest variations with which the sounds heard so far lead there.
type Reach = List<u8?>

pub fn Pattern.new(parts: [Part], leeway: Leeway) -> Pattern {
  plain = Pattern.without_variations(parts)
  var pattern = Pattern { ..plain, max_swaps: leeway.max_swaps }

  // Variations are looked for in `plain`, so that one is never applied to another's result.
  for start, node in plain.nodes {
    for swap in leeway.swaps {
      first = swap.from.first() else {
        pattern.add_path(start, swap.to, start, swaps: 1)
        continue
      }

      if not node.arcs.any(arc => arc.sound == first) { continue }
      for end, swaps in plain.after_sounds(plain.starting_at(start), swap.from) {
        if swaps is not none { pattern.add_path(start, swap.to, end, swaps: 1) }
      }
    }
  }

  pattern
}

fn Pattern.without_variations(parts: [Part]) -> Pattern {
  var pattern = Pattern { nodes: [Node {}], end: 0, max_swaps: 0 }
  for part in parts {
    // The part's last node comes after those inside its choices, to keep the nodes in order.
    start = pattern.end
    pattern.end = pattern.nodes.size + part.choices.sum(choice => max(choice.size - 1, 0))
    for choice in part.choices.value { pattern.add_path(start, choice, pattern.end, swaps: 0) }
    pattern.nodes.push(Node {})
  }

  pattern
}

// Adds a node between each two of the sounds.
fn Pattern.add_path(edit self, start: Size, path: Sounds, end: Size, swaps: u8) {
  if path.is_empty() {
    return @nodes[start].silent_arcs.push(SilentArc { to: end, swaps })
  }

  var from = start
  for at, sound in path {
    is_last = at == path.size - 1
    to = if is_last { end } else { @nodes.size }
    if not is_last { @nodes.push(Node {}) }
    @nodes[from].arcs.push(Arc { sound, to, swaps: if at == 0 { swaps } else { 0 } })
    from = to
  }
}

// `no_word_starting(size)` also rules out every other spelling that starts with the same `size`
// bytes, unless it's an exception.
pub type Verdict = alike | unlike | no_word_starting(Size)

pub fn Pattern.judge(self, parts: [Part]) -> Verdict {
  var reach = @starting_at(0)
  for part in parts {
    reach = @after_any(reach, part.choices)
    if reach.all(swaps => swaps is none) {
      return if part.decided_by is some(size) { :no_word_starting(size) } else { :unlike }
    }
  }

  if reach[@end] is none { :unlike } else { :alike }
}

fn Pattern.nowhere(self) -> Reach { List<u8?>.filled(@nodes.size, none) }

fn Pattern.starting_at(self, node: Size) -> Reach {
  var reach = @nowhere()
  reach[node] = 0
  @follow_silence(edit reach)
  reach
}

fn Pattern.after_any(self, before: Reach, choices: Choices) -> Reach {
  var reach = @nowhere()
  for choice in choices.value {
    for node, swaps in @after_sounds(before, choice) {
      if swaps is some(count) { @arrive(edit reach, node, count) }
    }
  }

  reach
}

fn Pattern.after_sounds(self, before: Reach, heard: Sounds) -> Reach {
  var reach = copy before
  for sound in heard { reach = @after_sound(reach, sound) }
  reach
}

fn Pattern.after_sound(self, before: Reach, sound: Str) -> Reach {
  var reach = @nowhere()
  for node, swaps in before {
    count = swaps else continue
    for arc in @nodes[node].arcs {
      if arc.sound == sound { @arrive(edit reach, arc.to, count + arc.swaps) }
    }
  }

  @follow_silence(edit reach)
  reach
}

fn Pattern.follow_silence(self, edit reach: Reach) {
  for node in 0..@nodes.size {
    count = reach[node] else continue
    for arc in @nodes[node].silent_arcs { @arrive(edit reach, arc.to, count + arc.swaps) }
  }
}

fn Pattern.arrive(self, edit reach: Reach, node: Size, swaps: u8) {
  if Int(swaps) <= @max_swaps { reach[node] = min(swaps, reach[node] else swaps) }
}
