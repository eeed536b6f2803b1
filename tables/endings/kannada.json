{
  "endings": {
    "ದಲ್ಲಿ": [""], "ಕ್ಕೆ": [""], "ದ": [""], "ದಿಂದ": [""],
    "ಯಲ್ಲಿ": [""], "ಗೆ": [""], "ಯಿಂದ": [""], "ಿಯ": ["ಿ"], "ೆಯ": ["ೆ"],
    "ಿನಲ್ಲಿ": ["ು", "್"], "ಿಗೆ": ["ು", "್"], "ಿನ": ["ು", "್"], "ಿನಿಂದ": ["ು", "್"],
    "ವಿನಲ್ಲಿ": [""], "ವಿಗೆ": [""], "ವಿನ": [""], "ವಿನಿಂದ": [""],
    "ನಲ್ಲಿ": [""], "ನಿಗೆ": [""], "ನಿಂದ": [""], "್ನ": ["್"]
  }
}
