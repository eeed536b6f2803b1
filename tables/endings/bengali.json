{
  "endings": {
    "ে": [""], "তে": [""], "য়ে": [""], "কে": [""], "ের": [""], "এর": [""], "য়ের": [""],
    "থেকে": [""],
    "ায়": ["া"], "ার": ["া"], "োয়": ["ো"], "োর": ["ো"], "ির": ["ি"], "ীর": ["ী"], "ুর": ["ু"],
    "ূর": ["ূ"]
  }
}
