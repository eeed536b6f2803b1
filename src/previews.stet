// Cuts a short piece out of a post, to show why it's in an inbox.
import json { Json }
import ./highlights { Highlight }
import ./words

pub type PreviewLength = Int where 20 <= it <= 200

// How many characters may come before the earliest highlight.
const lead_in = 10

// Its positions count from the start of the preview. It has either a `search` or a `mention`.
pub data PreviewHighlight { start: Size, end: Size, search: Text?, mention: Size? }

pub data Preview is Json { start: Size, end: Size, text: Text, highlights: List<PreviewHighlight> }

// Whether a preview may start or end here.
spec fn may_cut(chars: [Char], at: Int) -> Bool { at == 0 or not words.leads_to_sign(chars, at) }

// Whether it starts as early as its limits and the signs allow, and then goes on as far as they do.
spec fn Preview.is_widest(self, chars: [Char], marked: [Highlight], length: Int) -> Bool {
  (every whole in marked { @start <= whole.excerpt.value.start })
    and (any whole in marked { whole.excerpt.value.start <= @start + 10 })
    and (every earlier in 0..@start {
      not may_cut(chars, earlier)
        or every whole in marked { earlier + 10 < whole.excerpt.value.start }
    })
    and every later in @end + 1..min(@start + length, chars.size) + 1 { not may_cut(chars, later) }
}

// Whether it has just the highlights that begin inside it, in order, and cut short at its end.
spec fn Preview.has_its_part_of(self, marked: [Highlight]) -> Bool {
  inside = marked.filter(it => it.excerpt.value.start < @end)
  @highlights.size == inside.size and every i, whole in inside {
    @start + @highlights[i].start == whole.excerpt.value.start
      and @start + @highlights[i].end == min(whole.excerpt.value.end, @end)
      and @highlights[i].search == whole.search
      and @highlights[i].mention == whole.mention
  }
}

// Whether it's exactly the characters at its place, and no more of them than were asked for.
pub spec fn Preview.is_piece_of(self, chars: [Char], length: Int) -> Bool {
  @start <= @end <= chars.size
    and @text.char_list() == chars[@start..@end]
    and @end - @start <= length
}

// Whether it parts no letter from a sign at either end, and nor do its highlights, each of which
// marks some of it.
spec fn Preview.keeps_signs(self, chars: [Char]) -> Bool {
  may_cut(chars, @start) and may_cut(chars, @end) and every cut in @highlights {
    cut.start < cut.end <= @end - @start
      and not words.leads_to_sign(chars, @start + cut.start)
      and not words.leads_to_sign(chars, @start + cut.end)
  }
}

// `marked` has the post's highlights.
pub fn preview_of(text: Str, marked: [Highlight], length: PreviewLength) -> Preview {
  proved require every whole in marked { whole.excerpt.value.is_faithful_to(text.char_list()) }
  claim result.is_piece_of(text.char_list(), length)
  claim result.is_widest(text.char_list(), marked, length)
  claim result.has_its_part_of(marked)
  claim result.keeps_signs(text.char_list())

  chars = text.char_list()
  earliest = marked.map(it => it.excerpt.value.start).min() else panic("an item has a highlight")
  var start = max(earliest - lead_in, 0)
  while start > 0 and words.sign_comes_next(chars, start) { start += 1 }
  end = cut_keeping_signs(chars, start, min(start + length, chars.size))

  inside = marked.filter(it => it.excerpt.value.start < end)
  Preview {
    start,
    end,
    text: words.text_between(chars, start, end),
    highlights: inside.map(it => PreviewHighlight {
      start: it.excerpt.value.start - start,
      end: min(it.excerpt.value.end, end) - start,
      search: it.search,
      mention: it.mention,
    }),
  }
}

// Returns `at`, unless the next character that's drawn is a sign. Then it returns the place of the
// letter that the sign is on, or `start` if that's later.
fn cut_keeping_signs(chars: [Char], start: Size, at: Size) -> Size {
  require start <= at <= chars.size
  claim start <= result <= at
  claim result == start or not words.leads_to_sign(chars, result)
  claim every later in result + 1..at + 1 { words.leads_to_sign(chars, later) }

  if not words.sign_comes_next(chars, at) { return at }

  var cut = at
  while cut > start and words.needs_letter(chars[cut]) { cut -= 1 }
  cut
}
