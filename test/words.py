#!/usr/bin/env python3
# Runs the built program, $PROGRAM, with short words and with the longest.
from pictures import paint
from program import LONGEST_WORDS
from trials import trial

paint("small.ppm", 640, 480)
trial("small.ppm", packets=200, size=300, every_layer=True, words={"Credit": "Pool"}, words_in=2)
trial("small.ppm", packets=200, size=300, words=LONGEST_WORDS)
trial("small.ppm", packets=3, size=65535, words=LONGEST_WORDS, words_in=1)
trial("small.ppm", packets=65535, size=32, words=LONGEST_WORDS, words_in=700)
