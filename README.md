# A Vowel at Large

A stealth game for the terminal. Sneak a lone vowel past proofreaders by hiding in words.
