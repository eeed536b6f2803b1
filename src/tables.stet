// What editors supply: a table for each script, the exceptions, the variations and the endings.
import json { Json }
import server/store
import ./merging
import ./words

fn is_reading(text: Str) -> Bool {
  sounds = text.words().list()
  sounds.size <= 80 and sounds.join(" ") == text and sounds.all(sound => is_sound(sound))
}

fn is_sound(name: Str) -> Bool {
  name.size <= 8 and name.bytes.all(byte => byte.is_letter() or byte.is_digit())
}

// One way to say something, as in "k sh". The editors choose the sounds' names, in which case
// matters. "" is silence.
pub type Reading = Text
  where is_reading(it),
    "must be up to 80 sounds, each of 1 to 8 ASCII letters or digits, with a space between"

pub type ShortReading = Reading where it.words().count() <= 4, "must have at most 4 sounds"

pub type LetterReadings = List<ShortReading> where 1 <= it.size <= 8, "must have 1 to 8 readings"
pub type WordReadings = List<Reading> where 1 <= it.size <= 8, "must have 1 to 8 readings"

fn is_letter_run(written: Str, fewest: Size, most: Size) -> Bool {
  fewest <= words.spelling_of(written).char_count() <= most
    and written.char_list().all(c => words.continues_word(c))
}

// Each key is a letter, or a run of them that's read as one, such as "क्ष" or "sh".
pub type Letters = Map<Text, LetterReadings>
  where it.size <= 500 and it.all((written, _) => is_letter_run(written, 1, 8)),
    "must have at most 500 keys, each of 1 to 8 letters or signs"

// The name of a script, or of a language.
pub type TableName = Text where 1 <= it.char_count() <= 40

pub data Script is Json {
  // A consonant is followed by the inherent vowel, unless the next letter is a vowel sign.
  inherent_vowel: LetterReadings = [""],
  consonants: Letters = Map(),
  // A virama is a vowel sign that's silent.
  vowel_signs: Letters = Map(),
  // Whatever else is read just as it stands, such as a full vowel, an anusvara or a Latin letter.
  letters: Letters = Map(),
}

// The spelling of each letter in the table.
pub fn Script.spellings(self) -> List<Text> {
  written = @consonants.keys() + @vowel_signs.keys() + @letters.keys()
  written.map(letter => words.spelling_of(letter))
}

// Words that are read in ways of their own, by spelling.
pub type Exceptions = store.Table<Text, WordReadings, store.InMemory, ExceptionIndexes>

pub data ExceptionIndexes { reading: store.Index<Text> }

pub ExceptionIndexes is store.Indexes<Text, WordReadings> {
  fn add_keys(edit self, _spelling: Text, readings: WordReadings) {
    for reading in readings { @reading.add(reading) }
  }
}

// Either side may stand in for the other, as with "v" and "b", or "k k" and "k".
pub data Variation is Json { one: ShortReading, other: ShortReading }
  where one != other, "must have two different sides"

pub type VariationCount = Int where 0 <= it <= 3
pub type VariationList = List<Variation> where it.size <= 200, "must have at most 200 pairs"

// Two words match if at most `max_per_word` of these, in separate places, make them sound the same.
pub data Variations is Json { max_per_word: VariationCount, pairs: VariationList }

pub fn Variations.none_listed() -> Variations { Variations { max_per_word: 0, pairs: [] } }

pub type Replacement = Text where is_letter_run(it, 0, 8), "must have at most 8 letters or signs"
pub type Replacements = List<Replacement> where 1 <= it.size <= 4, "must have 1 to 4 replacements"

pub const longest_ending = 16

// Each key is an ending, such as "த்தில்", and has what may take its place, such as "ம்".
pub type Endings = Map<Text, Replacements>
  where it.size <= 300 and it.all((written, _) => is_letter_run(written, 1, longest_ending)),
    "must have at most 300 endings, each of 1 to 16 letters or signs"

pub data EndingList is Json { endings: Endings }

// The lists, by language.
pub type EndingLists = store.Table<Text, EndingList, store.InMemory, EndingIndexes>

pub data EndingIndexes {
  ending: store.Index<(Text, Text)>,  // the spellings of an ending and of one of its replacements
  merged: store.Index<Text>,          // each character that a replacement may merge with
}

pub EndingIndexes is store.Indexes<Text, EndingList> {
  fn add_keys(edit self, _language: Text, list: EndingList) {
    var added = List<Text>()
    for ending, replacements in list.endings {
      for replacement in replacements {
        @ending.add((words.spelling_of(ending), words.spelling_of(replacement)))
        added.push(words.spelling_of(replacement))
      }
    }

    for c in merging.merged_by(added) { @merged.add("{c}") }
  }
}
