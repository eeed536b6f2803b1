{
  "endings": {
    "ിൽ": ["്"], "ില്": ["്"], "ിലെ": ["്"], "ിലേക്ക്": ["്"], "ിൽനിന്ന്": ["്"], "ിന്": ["്"],
    "ിന്റെ": ["്"],
    "വിൽ": [""], "വില്": [""], "വിലെ": [""], "വിലേക്ക്": [""], "വിൽനിന്ന്": [""], "വിന്": [""],
    "വിന്റെ": [""],
    "യിൽ": [""], "യില്": [""], "യിലെ": [""], "യിലേക്ക്": [""], "യിൽനിന്ന്": [""], "യ്ക്ക്": [""],
    "യുടെ": [""],
    "ത്തിൽ": ["ം"], "ത്തില്": ["ം"], "ത്തിലെ": ["ം"], "ത്തിലേക്ക്": ["ം"], "ത്തിൽനിന്ന്": ["ം"],
    "ത്തിന്": ["ം"], "ത്തിന്റെ": ["ം"], "ത്ത്": ["ം"], "ത്തെ": ["ം"], "ത്തേക്ക്": ["ം"],
    "ത്തുനിന്ന്": ["ം"],
    "ട്ടിൽ": ["ട്"], "ട്ടില്": ["ട്"], "ട്ടിലെ": ["ട്"], "ട്ടിലേക്ക്": ["ട്"],
    "ട്ടിൽനിന്ന്": ["ട്"], "ട്ടിന്": ["ട്"], "ട്ടിന്റെ": ["ട്"], "ട്ട്": ["ട്"], "ട്ടെ": ["ട്"],
    "ട്ടേക്ക്": ["ട്"], "ട്ടുനിന്ന്": ["ട്"],
    "ക്ക്": [""], "ന്റെ": ["ൻ"]
  }
}
