{
  "endings": {
    "ில்": ["்", "ு"], "ிலுள்ள": ["்", "ு"], "ுக்கு": ["்", "ு"], "ிற்கு": ["்", "ு"],
    "ின்": ["்", "ு"], "ுடைய": ["்", "ு"], "ிலிருந்து": ["்", "ு"],
    "யில்": [""], "யிலுள்ள": [""], "யுக்கு": [""], "யிற்கு": [""], "யின்": [""], "யுடைய": [""],
    "யிலிருந்து": [""],
    "வில்": [""], "விலுள்ள": [""], "வுக்கு": [""], "விற்கு": [""], "வின்": [""], "வுடைய": [""],
    "விலிருந்து": [""],
    "த்தில்": ["ம்"], "த்திலுள்ள": ["ம்"], "த்துக்கு": ["ம்"], "த்திற்கு": ["ம்"],
    "த்தின்": ["ம்"], "த்துடைய": ["ம்"], "த்திலிருந்து": ["ம்"],
    "ட்டில்": ["டு"], "ட்டிலுள்ள": ["டு"], "ட்டுக்கு": ["டு"], "ட்டிற்கு": ["டு"],
    "ட்டின்": ["டு"], "ட்டுடைய": ["டு"], "ட்டிலிருந்து": ["டு"],
    "ற்றில்": ["று"], "ற்றிலுள்ள": ["று"], "ற்றுக்கு": ["று"], "ற்றிற்கு": ["று"],
    "ற்றின்": ["று"], "ற்றுடைய": ["று"], "ற்றிலிருந்து": ["று"],
    "க்கு": [""], "க்குக்": [""], "க்குச்": [""], "க்குத்": [""], "க்குப்": [""]
  }
}
