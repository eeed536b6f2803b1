{
  "endings": {
    "માં": [""], "માંથી": [""], "ને": [""], "નો": [""], "ની": [""], "નું": [""], "ના": [""],
    "નાં": [""], "થી": [""]
  }
}
