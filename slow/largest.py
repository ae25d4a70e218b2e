#!/usr/bin/env python3
# Runs the built program, $PROGRAM, on the largest picture and on the largest allowance. Start it in
# an empty folder. It needs about 9 GB of memory and 11 GB of disk.
import os
import sys

sys.path.insert(0, os.path.join(os.path.dirname(os.path.abspath(__file__)), "..", "test"))
from pictures import paint
from program import LONGEST_WORDS
from trials import preview_trial, trial

paint("largest.ppm", 16384, 16384)
trial("largest.ppm", packets=10000, size=1400)
trial("largest.ppm", packets=10000, size=1400, words=LONGEST_WORDS, words_in=5)
preview_trial("largest.ppm", packets=10000, size=1400, words=LONGEST_WORDS, words_in=5)

paint("small.ppm", 640, 480)
trial("small.ppm", packets=65535, size=65535)
trial("small.ppm", packets=65535, size=65535, words=LONGEST_WORDS, words_in=1)
preview_trial("small.ppm", packets=65535, size=65535)
