#!/usr/bin/env python3
# Runs the built program, $PROGRAM, with previews: at 24 megapixels, and at each option's limit.
from pictures import paint
from program import LONGEST_WORDS
from trials import preview_trial

paint("camera.ppm", 6000, 4000)
preview_trial("camera.ppm", packets=500, size=1200)

paint("small.ppm", 640, 480)
preview_trial("small.ppm", packets=65535, size=32, words=LONGEST_WORDS, words_in=700)
preview_trial("small.ppm", packets=30, size=65535)
