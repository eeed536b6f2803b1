// Turns a spelling into the sequences of sounds that it could stand for.
import unicode
import ./tables { Exceptions, Letters, Reading, Script }
import ./words

pub type Sounds = List<Text>

pub fn sounds_in(reading: Str) -> Sounds { reading.words().map(sound => copy sound) }

// The ways to say one part of a word.
pub type Choices = Frozen<List<Sounds>>

fn choices_in(readings: [Reading]) -> Choices { Frozen.of(readings.map(it => sounds_in(it))) }

type Kind = consonant(Choices) | vowel_sign | plain  // A consonant holds its inherent vowel.
type Letter { kind: Kind, choices: Choices }

// The scripts' tables and the exceptions, arranged for reading words.
pub type Speller {
  letters: Map<Text, Letter> = Map(),
  beginnings: Set<Text> = Set(),        // Each of these begins a longer key of `letters`.
  pub readonly exceptions: Exceptions,  // This shares the store's rows, which are too many to copy.
}

pub fn Speller.new(take exceptions: Exceptions) -> Speller { Speller { exceptions } }

pub fn Speller.add_script(edit self, script: Script) {
  @add_letters(script.consonants, :consonant(choices_in(script.inherent_vowel)))
  @add_letters(script.vowel_signs, :vowel_sign)
  @add_letters(script.letters, :plain)
}

fn Speller.add_letters(edit self, letters: Letters, kind: Kind) {
  for written, readings in letters {
    spelling = words.spelling_of(written)
    for (at, _) in unicode.char_indices(spelling) {
      if at > 0 { _ = @beginnings.add(spelling[..at]) }
    }

    @letters[spelling] = Letter { kind, choices: choices_in(readings) }
  }
}

// Every character that's part of some table's letter.
pub fn Speller.characters(self) -> List<Char> { @letters.keys().flat_map(it => it.char_list()) }

// A word's possible sound sequences are all the ways to take one choice from each of its parts.
pub data Part {
  choices: Choices,
  // Unless it's an exception, any spelling that shares this many bytes with this one has the same
  // parts up to here. It's none if that depends on where the word ends.
  decided_by: Size?,
}

// An exception's readings take the place of those that the tables would give.
pub fn Speller.pronounce(self, spelling: Str) -> List<Part> {
  readings = @exceptions.get(spelling) else return @pronounce_by_tables(spelling)
  [Part { choices: choices_in(readings), decided_by: none }]
}

pub fn Speller.pronounce_by_tables(self, spelling: Str) -> List<Part> {
  var parts = List<Part>(), vowel_owed: Choices? = none, at = 0, looked_at = 0
  while at < spelling.size {
    Found { letter, size, reach } = @first_letter(spelling[at..])
    looked_at = max(looked_at, at + reach)
    decided_by: Size? = if looked_at <= spelling.size { looked_at } else { none }
    if vowel_owed is some(choices) and letter.kind is not :vowel_sign {
      parts.push(Part { choices, decided_by })
    }

    parts.push(Part { choices: letter.choices, decided_by })
    vowel_owed = if letter.kind is :consonant(vowel) { vowel } else { none }
    at += size
  }

  if vowel_owed is some(choices) { parts.push(Part { choices, decided_by: none }) }
  parts
}

// `reach` is how many bytes had to be looked at, and is past the text's end if that mattered too.
data Found { letter: Letter, size: Size, reach: Size }

// Finds the longest letter that the text starts with. A character that's in no table stands for a
// sound named after itself, so a word still matches its own spelling.
fn Speller.first_letter(self, text: Str) -> Found {
  var longest = 0, reach = text.size + 1
  for (at, c) in unicode.char_indices(text) {
    piece = text[..at + c.utf8_size()]
    if at == 0 or @letters.has(piece) { longest = piece.size }
    if not @beginnings.has(piece) {
      reach = piece.size
      break
    }
  }

  written = text[..longest]
  letter = @letters.get(written) else Letter { kind: :plain, choices: Frozen.of([[written]]) }
  Found { letter, size: longest, reach }
}
