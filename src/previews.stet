// Cuts a short piece out of a post, to show why it's in an inbox.
import json { Json }
import ./highlights { Highlight }
import ./words

pub type PreviewLength = Int where 20 <= it <= 200

// How many characters may come before the earliest highlight.
const lead_in = 10

// Its positions count from the start of the preview. It has either a `search` or a `mention`.
pub data PreviewHighlight { start: Size, end: Size, search: Text?, mention: Size? }

pub data Preview is Json { start: Size, end: Size, text: Text, highlights: List<PreviewHighlight> }

// `marked` has the post's highlights.
pub fn preview_of(text: Str, marked: [Highlight], length: PreviewLength) -> Preview {
  chars = text.char_list()
  earliest = marked.map(it => it.excerpt.value.start).min() else panic("an item has a highlight")
  start = max(earliest - lead_in, 0)
  furthest = min(start + length, chars.size)

  // A preview may end anywhere, but a highlight never separates a letter from its vowel sign.
  cuts_one = marked.any(it => it.excerpt.value.start < furthest < it.excerpt.value.end)
  end = if cuts_one { words.cut_keeping_marks(chars, start, furthest) } else { furthest }

  inside = marked.filter(it => it.excerpt.value.start < end)
  Preview {
    start,
    end,
    text: words.text_between(chars, start, end),
    highlights: inside.map(it => PreviewHighlight {
      start: it.excerpt.value.start - start,
      end: min(it.excerpt.value.end, end) - start,
      search: it.search,
      mention: it.mention,
    }),
  }
}
