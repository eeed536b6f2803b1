// Decides whether two words sound alike: whether some way to say one becomes some way to say the
// other, by no more than the allowed number of listed variations.
//
// A word can have millions of sound sequences, so they're never listed. One word becomes a graph
// whose paths are its sequences, and the other is run through that graph. A variation leaves the
// graph at one node, and comes back at another once all of its sounds have been heard.
import ./budget { Budget }
import ./sounds { Choices, Part, Sounds }
import ./tables { VariationCount, Variations }

// Some sounds that a variation starts with. All that start alike share one, so that they're
// followed together, however many are listed. Prefix 0 has no sounds.
data Prefix {
  longer: Map<Text, Size> = Map(),  // the prefix that each sound after these makes
  // An insertion stands in for silence, so it may come at any node.
  starts_insertion: Bool = false,
  is_insertion: Bool = false,
}

// `to` has a prefix for each of its sounds, which ends with that one.
data Swap { from: Sounds, to: List<Size> }

// The variations, each in both directions. Insertions are only in `prefixes`.
pub type Leeway { swaps: List<Swap>, prefixes: Frozen<List<Prefix>>, max_swaps: VariationCount }

pub fn Leeway.new(variations: Variations) -> Leeway {
  var swaps = List<Swap>(), prefixes: List<Prefix> = [Prefix {}]
  for pair in variations.pairs {
    for (replaced, heard) in [(pair.one, pair.other), (pair.other, pair.one)] {
      to = add_prefixes(edit prefixes, sounds.sounds_in(heard))
      if replaced == "" {
        for prefix in to { prefixes[prefix].starts_insertion = true }
        prefixes[to[to.size - 1]].is_insertion = true
      } else {
        swaps.push(Swap { from: sounds.sounds_in(replaced), to })
      }
    }
  }

  Leeway { swaps, prefixes: Frozen.of(prefixes), max_swaps: variations.max_per_word }
}

// Returns the prefix that ends with each of the sounds.
fn add_prefixes(edit prefixes: List<Prefix>, heard: Sounds) -> List<Size> {
  var path = List<Size>()
  for sound in heard {
    unused = prefixes.size
    prefix = prefixes[path.last() else 0].longer.get_or_insert(sound, unused)
    if prefix == unused { prefixes.push(Prefix {}) }
    path.push(prefix)
  }

  path
}

data Arc { sound: Text, to: Size }

// `swaps` is 1 if it's a variation that drops some sounds, and otherwise 0.
data SilentArc { to: Size, swaps: Size }

data Node {
  arcs: List<Arc> = [],
  silent_arcs: List<SilentArc> = [],
  // The prefixes of the variations that leave from here. A whole variation has where it comes back.
  detours: Map<Size, List<Size>> = Map(),
}

// Everything that sounds like a word, or like any of several, as the paths from node 0 to `end`.
pub type Pattern {
  nodes: List<Node>,
  end: Size,
  prefixes: Frozen<List<Prefix>>,
  max_swaps: VariationCount,
}

// Unless `prefix` is 0, it's that far into a variation that has left the node.
data Place { node: Size, prefix: Size = 0, swaps: Size }

// The places that the sounds heard so far lead to, in order, each with the fewest variations that
// it takes.
type Reach = List<Place>

pub fn Pattern.new(parts: [Part], leeway: Leeway) -> Pattern {
  Pattern.any_of([copy parts], leeway)
}

pub fn Pattern.any_of(words: [List<Part>], leeway: Leeway) -> Pattern {
  plain = Pattern.without_variations(words)
  var pattern = Pattern { ..plain, prefixes: leeway.prefixes, max_swaps: leeway.max_swaps }

  // Variations are looked for in `plain`, so that one is never applied to another's result.
  for start in 0..plain.nodes.size {
    for swap in leeway.swaps {
      for end in plain.ends_of(swap.from, start) { pattern.nodes[start].add_detour(swap.to, end) }
    }
  }

  pattern
}

fn Node.add_detour(edit self, prefixes: [Size], end: Size) {
  whole = prefixes.last() else return @silent_arcs.push_unique(SilentArc { to: end, swaps: 1 })
  for prefix in prefixes { _ = @detours.get_or_insert(prefix, []) }
  @detours.get_or_insert(whole, []).push_unique(end)
}

// A word shares the nodes of the one before for as long as their parts are the same.
fn Pattern.without_variations(words: [List<Part>]) -> Pattern {
  var pattern = Pattern {
    nodes: [Node {}, Node {}],
    end: 1,
    prefixes: Frozen.of([Prefix {}]),
    max_swaps: 0,
  }

  var stops: List<Size> = [0]  // The word's part `at` leads from `stops[at]` to the next.
  for number, parts in words {
    for at, part in parts {
      if at + 1 < stops.size and words[number - 1][at].choices == part.choices { continue }
      stops.truncate(at + 1)
      stops.push(pattern.nodes.size)
      pattern.nodes.push(Node {})
      for choice in part.choices.value { pattern.add_path(stops[at], choice, stops[at + 1]) }
    }

    stops.truncate(parts.size + 1)
    pattern.add_path(stops[parts.size], [], pattern.end)
  }

  pattern
}

// Returns where the sounds lead from `start`. It leaves out silence before and after them, which
// would add the same variation again for each silent letter nearby.
fn Pattern.ends_of(self, path: Sounds, start: Size) -> List<Size> {
  if not @nodes[start].arcs.any(arc => arc.sound == path[0]) { return [] }

  last = path.size - 1
  var budget = Budget.unlimited()
  @after_sounds([Place { node: start, swaps: 0 }], path[..last], edit budget).flat_map(place => {
    @nodes[place.node].arcs.filter(arc => arc.sound == path[last]).map(arc => arc.to)
  })
}

// Adds a node between each two of the sounds.
fn Pattern.add_path(edit self, start: Size, path: Sounds, end: Size) {
  if path.is_empty() {
    return @nodes[start].silent_arcs.push(SilentArc { to: end, swaps: 0 })
  }

  var from = start
  for at, sound in path {
    is_last = at == path.size - 1
    to = if is_last { end } else { @nodes.size }
    if not is_last { @nodes.push(Node {}) }
    @nodes[from].arcs.push(Arc { sound, to })
    from = to
  }
}

// `no_word_starting(size)` also rules out every other spelling that starts with the same `size`
// bytes, unless it's an exception.
pub type Verdict = alike | unlike | no_word_starting(Size)

pub fn Pattern.judge(self, parts: [Part], edit budget: Budget) -> Verdict {
  var reach = @at_start(edit budget)
  for part in parts {
    reach = @after_any(reach, part.choices, edit budget)
    if reach.is_empty() {
      return if part.decided_by is some(size) { :no_word_starting(size) } else { :unlike }
    }
  }

  @verdict_at_end(reach)
}

// The same for one sequence of sounds, where `no_word_starting` counts sounds and not bytes.
pub fn Pattern.judge_sounds(self, heard: [Text], edit budget: Budget) -> Verdict {
  var reach = @at_start(edit budget)
  for at, sound in heard {
    reach = @after_sound(reach, sound, edit budget)
    if reach.is_empty() { return :no_word_starting(at + 1) }
  }

  @verdict_at_end(reach)
}

fn Pattern.verdict_at_end(self, reach: Reach) -> Verdict {
  if reach.any(place => place.node == @end and place.prefix == 0) { :alike } else { :unlike }
}

fn Pattern.at_start(self, edit budget: Budget) -> Reach {
  var reach = Reach()
  @arrive(edit reach, Place { node: 0, swaps: 0 }, edit budget)
  reach
}

fn Pattern.after_any(self, before: Reach, choices: Choices, edit budget: Budget) -> Reach {
  var reach = @after_sounds(before, choices.value[0], edit budget)
  for choice in choices.value[1..] {
    for place in @after_sounds(before, choice, edit budget) {
      @arrive(edit reach, place, edit budget)
    }
  }

  reach
}

fn Pattern.after_sounds(self, before: Reach, heard: [Text], edit budget: Budget) -> Reach {
  first = heard.first() else return copy before
  var reach = @after_sound(before, first, edit budget)
  for sound in heard[1..] { reach = @after_sound(reach, sound, edit budget) }
  reach
}

fn Pattern.after_sound(self, before: Reach, sound: Str, edit budget: Budget) -> Reach {
  var reach = Reach()
  first_prefix = @prefixes[0].longer.get(sound)
  budget.spend_steps(before.size)
  for place in before {
    if place.prefix != 0 {
      prefix = @prefixes[place.prefix].longer.get(sound) else continue
      @vary(edit reach, Place { ..place, prefix }, edit budget)
      continue
    }

    for arc in @nodes[place.node].arcs {
      if arc.sound == sound {
        @arrive(edit reach, Place { ..place, node: arc.to }, edit budget)
      }
    }

    if place.swaps < @max_swaps and first_prefix is some(prefix) {
      @vary(edit reach, Place { ..place, prefix, swaps: place.swaps + 1 }, edit budget)
    }
  }

  reach
}

// Ends each variation from the place's node that has just its prefix, and goes on with those that
// have more.
fn Pattern.vary(self, edit reach: Reach, place: Place, edit budget: Budget) {
  prefix = @prefixes[place.prefix]
  var is_started = prefix.starts_insertion
  if prefix.is_insertion {
    @arrive(edit reach, Place { ..place, prefix: 0 }, edit budget)
  }

  if @nodes[place.node].detours.get(place.prefix) is some(ends) {
    is_started = true
    for node in ends {
      @arrive(edit reach, Place { node, swaps: place.swaps }, edit budget)
    }
  }

  if is_started and not prefix.longer.is_empty() { @arrive(edit reach, place, edit budget) }
}

// Adds the place, and those that silence leads to from there.
// allow(may-not-terminate): a silent arc leads on through the word, and is never part of a cycle
fn Pattern.arrive(self, edit reach: Reach, place: Place, edit budget: Budget) {
  budget.spend_steps(1)
  if place.swaps > @max_swaps { return }
  at = reach.partition_point(it => (it.prefix, it.node) < (place.prefix, place.node))
  if at < reach.size and reach[at].prefix == place.prefix and reach[at].node == place.node {
    if reach[at].swaps <= place.swaps { return }
    reach[at] = place
  } else {
    reach.insert(at, place)
  }

  if place.prefix != 0 { return }
  for arc in @nodes[place.node].silent_arcs {
    @arrive(edit reach, Place { node: arc.to, swaps: place.swaps + arc.swaps }, edit budget)
  }
}
