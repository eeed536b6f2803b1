// The sample tables in tables/, tried on real names.
import json
import server/scenarios { anonymous }
import server/store
import ./helpers { log_in, marked_in_inbox, publish, save_search, sign_up, with_all_samples }
import ./matching { Leeway, Pattern }
import ./sounds { Speller }
import ./tables { Exceptions, Script, Variations }
import ./words

pub const script_files = embed "../tables/scripts/"
pub const ending_files = embed "../tables/endings/"
pub const variations_file: [u8] = embed "../tables/variations.json"

pub fn speller(take exceptions: Exceptions = store.Table()) -> Speller {
  var speller = Speller(exceptions)
  for (_, contents) in script_files { speller.add_script(json.decode<Script>(contents)) }
  speller
}

pub fn leeway() -> Leeway { Leeway(json.decode<Variations>(variations_file)) }

// Each line is one name.
pub const names: List<Text> = [
  "Rampur Raampoor Rāmpur रामपुर রামপুর ਰਾਮਪੁਰ રામપુર ରାମପୁର ராம்பூர் రాంపూర్ ರಾಂಪುರ രാംപൂർ",
  "Lakshmi Laxmi Lakshmee लक्ष्मी লক্ষ্মী લક્ષ્મી ଲକ୍ଷ୍ମୀ லக்ஷ்மி లక్ష్మి ಲಕ್ಷ್ಮಿ ലക്ഷ്മി",
  "Chennai Chenai चेन्नई சென்னை చెన్నై ಚೆನ್ನೈ ചെന്നൈ",
  "Bengaluru Bengalooru बेंगलुरु ಬೆಂಗಳೂರು బెంగళూరు பெங்களூரு",
  "Kolkata कोलकाता কলকাতা கொல்கத்தா",
  "Amritsar अमृतसर ਅੰਮ੍ਰਿਤਸਰ અમૃતસર",
  "Ujjwala Ujwala Ujjvala उज्ज्वला ಉಜ್ವಲಾ ఉజ్వల",
  "Yojana Yojna योजना যোজনা યોજના ਯੋਜਨਾ",
  "Vikas Bikash Vikaas विकास বিকাশ",
  "Raman രാമൻ രാമന്\u{200d} ராமன் रमन",
  "Sitapur Seethapur सीतापुर சீதாபூர்",
  "Raipur रायपुर",
  "Dharwad ಧಾರವಾಡ धारवाड",
  "12 १२ ১২ ௧௨",
  "21 २१",
]

test "every spelling of a name matches its other spellings, and no other name's" {
  (sample_speller, sample_leeway) = (speller(), leeway())
  everything = names.flat_map(name => words.spellings_in(name))
  var wrong = List<(Text, Text)>()
  for name in names {
    spellings = words.spellings_in(name)
    for spelling in spellings {
      pattern = Pattern(sample_speller.pronounce(spelling), sample_leeway)
      for other in everything {
        is_alike = matching.accepts(pattern, sample_speller.pronounce(other))
        if is_alike != spellings.has(other) { wrong.push((spelling, other)) }
      }
    }
  }

  expect wrong == []
}

// Each line is a search, and then all the forms that it should mark.
const forms: List<Text> = [
  "Madurai மதுரையில் மதுரைக்கு மதுரையின் மதுரையிலிருந்து",
  "Rameshwaram ராமேஸ்வரத்தில் ராமேஸ்வரத்துக்கு ராமேஸ்வரத்தின் ராமேஸ்வரத்திலிருந்து",
  "Thanjavur தஞ்சாவூரில் தஞ்சாவூருக்கு",
  "Eerodu ஈரோட்டில்",
  "Pune पुण्यात पुण्याला पुण्याचे पुण्याहून",
  "Nashik नाशिकमध्ये नाशिकला नाशिकच्या नाशिकहून",
  "Kolhapur कोल्हापुरात",
  "Mumbai मुंबईत मुंबईतून मुंबईचा",
  "Gunturu గుంటూరులో గుంటూరుకు గుంటూరికి గుంటూరునుండి గుంటూరుయొక్క",
  "Visakhapatnam విశాఖపట్నంలో విశాఖపట్నానికి",
  "Maisuru ಮೈಸೂರಿನಲ್ಲಿ ಮೈಸೂರಿಗೆ ಮೈಸೂರಿನ ಮೈಸೂರಿನಿಂದ",
  "Udupi ಉಡುಪಿಯಲ್ಲಿ ಉಡುಪಿಗೆ ಉಡುಪಿಯ ಉಡುಪಿಯಿಂದ",
  "Dharwad ಧಾರವಾಡದಲ್ಲಿ ಧಾರವಾಡಕ್ಕೆ ಧಾರವಾಡದ ಧಾರವಾಡದಿಂದ",
  "Kolkata কলকাতায় কলকাতার কলকাতাকে কলকাতাথেকে",
  "Durgapur দুর্গাপুরে দুর্গাপুরের",
  "Kochi കൊച്ചിയിൽ കൊച്ചിയിലെ കൊച്ചിയിലേക്ക് കൊച്ചിയുടെ കൊച്ചിയിൽനിന്ന്",
  "Kollam കൊല്ലത്ത് കൊല്ലത്തേക്ക് കൊല്ലത്തിന്റെ കൊല്ലത്തുനിന്ന്",
  "Kannur കണ്ണൂരിൽ കണ്ണൂരില\u{d4d}\u{200d}",
  "Surat સુરતમાં સુરતના સુરતથી સુરતને",
]

test "with the sample endings, a search marks its name's forms, and no other name's"
    with scenarios {
  with_all_samples(() => {
    expect anonymous().get("/endings").int_at("languages.size") == 7
    reader = sign_up("reader")
    _ = publish(log_in("admin"), forms.map(line => line.cut(' ').1 else "").join(" "))
    for line in forms {
      (name, marked) = line.cut(' ')
      search = save_search(reader, name)
      expect marked_in_inbox(reader) == [(marked else "").replace(" ", "|")]
      expect reader.delete("/searches/{search}").status() == 204
    }
  })
}
