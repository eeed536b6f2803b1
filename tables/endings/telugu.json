{
  "endings": {
    "లో": [""], "లోని": [""], "లోకి": [""], "కు": [""], "కి": [""], "యొక్క": [""], "నుండి": [""],
    "నుంచి": [""],
    "ులో": ["్"], "ులోని": ["్"], "ులోకి": ["్"], "ుకు": ["్"], "ుకి": ["్"], "ుయొక్క": ["్"],
    "ునుండి": ["్"], "ునుంచి": ["్"],
    "ూరిలో": ["ూరు"], "ూరిలోని": ["ూరు"], "ూరిలోకి": ["ూరు"], "ూరికు": ["ూరు"], "ూరికి": ["ూరు"],
    "ూరియొక్క": ["ూరు"], "ూరినుండి": ["ూరు"], "ూరినుంచి": ["ూరు"],
    "ానికి": ["ం"]
  }
}
