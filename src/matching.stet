// Decides whether two words sound alike: whether some way to say one becomes some way to say the
// other, by no more than the allowed number of listed variations.
//
// A word can have millions of sound sequences, so they're never listed. One word becomes a graph
// whose paths are its sequences and their variations, and the other is run through that graph.
import ./budget { Budget }
import ./sounds { Choices, Part, Sounds }
import ./tables { VariationCount, Variations }

data Swap { from: Sounds, to: Sounds }

// The variations, each in both directions.
pub type Leeway { swaps: List<Swap>, max_swaps: VariationCount }

pub fn Leeway.new(variations: Variations) -> Leeway {
  var swaps = List<Swap>()
  for pair in variations.pairs {
    (one, other) = (sounds.sounds_in(pair.one), sounds.sounds_in(pair.other))
    swaps.push(Swap { from: one, to: other })
    swaps.push(Swap { from: other, to: one })
  }

  Leeway { swaps, max_swaps: variations.max_per_word }
}

// `swaps` is 1 on the first arc of a variation, and otherwise 0.
data Arc { sound: Text, to: Size, swaps: Size }
data SilentArc { to: Size, swaps: Size }
data Node { arcs: List<Arc> = [], silent_arcs: List<SilentArc> = [] }

// Everything that sounds like a word, or like any of several, as the paths from node 0 to `end`.
pub type Pattern { nodes: List<Node>, end: Size, max_swaps: VariationCount }

data Place { node: Size, swaps: Size }

// The nodes that the sounds heard so far lead to, in order, each with the fewest variations that it
// takes.
type Reach = List<Place>

pub fn Pattern.new(parts: [Part], leeway: Leeway) -> Pattern {
  Pattern.any_of([copy parts], leeway)
}

pub fn Pattern.any_of(words: [List<Part>], leeway: Leeway) -> Pattern {
  plain = Pattern.without_variations(words)
  var pattern = Pattern { ..plain, max_swaps: leeway.max_swaps }

  // Variations are looked for in `plain`, so that one is never applied to another's result.
  for start in 0..plain.nodes.size {
    for swap in leeway.swaps {
      for end in plain.ends_of(swap.from, start) { pattern.add_path(start, swap.to, end, swaps: 1) }
    }
  }

  pattern
}

// A word shares the nodes of the one before for as long as their parts are the same.
fn Pattern.without_variations(words: [List<Part>]) -> Pattern {
  var pattern = Pattern { nodes: [Node {}, Node {}], end: 1, max_swaps: 0 }
  var stops: List<Size> = [0]  // The word's part `at` leads from `stops[at]` to the next.
  for number, parts in words {
    for at, part in parts {
      if at + 1 < stops.size and words[number - 1][at].choices == part.choices { continue }
      stops.truncate(at + 1)
      stops.push(pattern.nodes.size)
      pattern.nodes.push(Node {})
      for choice in part.choices.value {
        pattern.add_path(stops[at], choice, stops[at + 1], swaps: 0)
      }
    }

    stops.truncate(parts.size + 1)
    pattern.add_path(stops[parts.size], [], pattern.end, swaps: 0)
  }

  pattern
}

// Returns where the sounds lead from `start`. It leaves out silence before and after them, which
// would add the same variation again for each silent letter nearby.
fn Pattern.ends_of(self, path: Sounds, start: Size) -> List<Size> {
  if path.is_empty() { return [start] }
  if not @nodes[start].arcs.any(arc => arc.sound == path[0]) { return [] }

  last = path.size - 1
  var budget = Budget.unlimited()
  @after_sounds([Place { node: start, swaps: 0 }], path[..last], edit budget).flat_map(place => {
    @nodes[place.node].arcs.filter(arc => arc.sound == path[last]).map(arc => arc.to)
  })
}

// Adds a node between each two of the sounds.
fn Pattern.add_path(edit self, start: Size, path: Sounds, end: Size, swaps: Size) {
  if path.is_empty() {
    return @nodes[start].silent_arcs.push(SilentArc { to: end, swaps })
  }

  var from = start
  for at, sound in path {
    is_last = at == path.size - 1
    to = if is_last { end } else { @nodes.size }
    if not is_last { @nodes.push(Node {}) }
    @nodes[from].arcs.push(Arc { sound, to, swaps: if at == 0 { swaps } else { 0 } })
    from = to
  }
}

// `no_word_starting(size)` also rules out every other spelling that starts with the same `size`
// bytes, unless it's an exception.
pub type Verdict = alike | unlike | no_word_starting(Size)

pub fn Pattern.judge(self, parts: [Part], edit budget: Budget) -> Verdict {
  var reach = @at_start(edit budget)
  for part in parts {
    reach = @after_any(reach, part.choices, edit budget)
    if reach.is_empty() {
      return if part.decided_by is some(size) { :no_word_starting(size) } else { :unlike }
    }
  }

  @verdict_at_end(reach)
}

// The same for one sequence of sounds, where `no_word_starting` counts sounds and not bytes.
pub fn Pattern.judge_sounds(self, heard: [Text], edit budget: Budget) -> Verdict {
  var reach = @at_start(edit budget)
  for at, sound in heard {
    reach = @after_sound(reach, sound, edit budget)
    if reach.is_empty() { return :no_word_starting(at + 1) }
  }

  @verdict_at_end(reach)
}

fn Pattern.verdict_at_end(self, reach: Reach) -> Verdict {
  if reach.any(place => place.node == @end) { :alike } else { :unlike }
}

fn Pattern.at_start(self, edit budget: Budget) -> Reach {
  var reach = Reach()
  @arrive(edit reach, Place { node: 0, swaps: 0 }, edit budget)
  reach
}

fn Pattern.after_any(self, before: Reach, choices: Choices, edit budget: Budget) -> Reach {
  var reach = Reach()
  for choice in choices.value {
    for place in @after_sounds(before, choice, edit budget) {
      @arrive(edit reach, place, edit budget)
    }
  }

  reach
}

fn Pattern.after_sounds(self, before: Reach, heard: [Text], edit budget: Budget) -> Reach {
  first = heard.first() else return copy before
  var reach = @after_sound(before, first, edit budget)
  for sound in heard[1..] { reach = @after_sound(reach, sound, edit budget) }
  reach
}

fn Pattern.after_sound(self, before: Reach, sound: Str, edit budget: Budget) -> Reach {
  var reach = Reach()
  for place in before {
    budget.spend(1 + @nodes[place.node].arcs.size)
    for arc in @nodes[place.node].arcs {
      if arc.sound == sound {
        @arrive(edit reach, Place { node: arc.to, swaps: place.swaps + arc.swaps }, edit budget)
      }
    }
  }

  reach
}

// Adds the place, and those that silence leads to from there.
// allow(may-not-terminate): a silent arc leads on through the word, and is never part of a cycle
fn Pattern.arrive(self, edit reach: Reach, place: Place, edit budget: Budget) {
  budget.spend(1)
  if place.swaps > @max_swaps { return }
  at = reach.partition_point(it => it.node < place.node)
  if at < reach.size and reach[at].node == place.node {
    if reach[at].swaps <= place.swaps { return }
    reach[at] = place
  } else {
    reach.insert(at, place)
  }

  for arc in @nodes[place.node].silent_arcs {
    @arrive(edit reach, Place { node: arc.to, swaps: place.swaps + arc.swaps }, edit budget)
  }
}
