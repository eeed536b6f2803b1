{
  "endings": {
    "मध्ये": [""], "मधील": [""], "मधून": [""], "ला": [""], "चा": [""], "ची": [""], "चे": [""],
    "चं": [""], "च्या": [""], "हून": [""], "पासून": [""],
    "ामध्ये": [""], "ामधील": [""], "ामधून": [""], "ाला": [""], "ाचा": [""], "ाची": [""],
    "ाचे": [""], "ाचं": [""], "ाच्या": [""], "ाहून": [""], "ापासून": [""],
    "्यामध्ये": ["े", "ा"], "्यामधील": ["े", "ा"], "्यामधून": ["े", "ा"], "्याला": ["े", "ा"],
    "्याचा": ["े", "ा"], "्याची": ["े", "ा"], "्याचे": ["े", "ा"], "्याचं": ["े", "ा"],
    "्याच्या": ["े", "ा"], "्याहून": ["े", "ा"], "्यापासून": ["े", "ा"],
    "ेमध्ये": ["ा"], "ेमधील": ["ा"], "ेमधून": ["ा"], "ेला": ["ा"], "ेचा": ["ा"], "ेची": ["ा"],
    "ेचे": ["ा"], "ेचं": ["ा"], "ेच्या": ["ा"], "ेहून": ["ा"], "ेपासून": ["ा"],
    "ात": ["", "ा"], "ातील": ["", "ा"], "ातून": ["", "ा"],
    "्यात": ["े", "ा"], "्यातील": ["े", "ा"], "्यातून": ["े", "ा"],
    "ेत": ["ा", "े"], "ेतील": ["ा", "े"], "ेतून": ["ा", "े"],
    "ीत": ["ी"], "ीतील": ["ी"], "ीतून": ["ी"],
    "ईत": ["ई"], "ईतील": ["ई"], "ईतून": ["ई"],
    "ूत": ["ू"], "ूतील": ["ू"], "ूतून": ["ू"]
  }
}
