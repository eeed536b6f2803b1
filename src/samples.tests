// The sample tables in tables/, tried on real names.
import json
import server/store
import ./matching { Leeway, Pattern }
import ./sounds { Speller }
import ./tables { Exceptions, Script, Variations }
import ./words

pub const script_files = embed "../tables/scripts/"
pub const variations_file: [u8] = embed "../tables/variations.json"

pub fn speller(take exceptions: Exceptions = store.Table()) -> Speller {
  var speller = Speller(exceptions)
  for (_, contents) in script_files { speller.add_script(json.decode<Script>(contents)) }
  speller
}

pub fn leeway() -> Leeway { Leeway(json.decode<Variations>(variations_file)) }

// Each line is one name.
pub const names: List<Text> = [
  "Rampur Raampoor Rāmpur रामपुर রামপুর ਰਾਮਪੁਰ રામપુર ରାମପୁର ராம்பூர் రాంపూర్ ರಾಂಪುರ രാംപൂർ",
  "Lakshmi Laxmi Lakshmee लक्ष्मी লক্ষ্মী લક્ષ્મી ଲକ୍ଷ୍ମୀ லக்ஷ்மி లక్ష్మి ಲಕ್ಷ್ಮಿ ലക്ഷ്മി",
  "Chennai Chenai चेन्नई சென்னை చెన్నై ಚೆನ್ನೈ ചെന്നൈ",
  "Bengaluru Bengalooru बेंगलुरु ಬೆಂಗಳೂರು బెంగళూరు பெங்களூரு",
  "Kolkata कोलकाता কলকাতা கொல்கத்தா",
  "Amritsar अमृतसर ਅੰਮ੍ਰਿਤਸਰ અમૃતસર",
  "Ujjwala Ujwala Ujjvala उज्ज्वला ಉಜ್ವಲಾ ఉజ్వల",
  "Yojana Yojna योजना যোজনা યોજના ਯੋਜਨਾ",
  "Vikas Bikash Vikaas विकास বিকাশ",
  "Raman രാമൻ രാമന്\u{200d} ராமன் रमन",
  "Sitapur Seethapur सीतापुर சீதாபூர்",
  "Raipur रायपुर",
  "Dharwad ಧಾರವಾಡ धारवाड",
  "12 १२ ১২ ௧௨",
  "21 २१",
]

test "every spelling of a name matches its other spellings, and no other name's" {
  (sample_speller, sample_leeway) = (speller(), leeway())
  everything = names.flat_map(name => words.spellings_in(name))
  var wrong = List<(Text, Text)>()
  for name in names {
    spellings = words.spellings_in(name)
    for spelling in spellings {
      pattern = Pattern(sample_speller.pronounce(spelling), sample_leeway)
      for other in everything {
        is_alike = pattern.judge(sample_speller.pronounce(other)) is :alike
        if is_alike != spellings.has(other) { wrong.push((spelling, other)) }
      }
    }
  }

  expect wrong == []
}
