#!/usr/bin/env python3
# Runs the built program, $PROGRAM, on a 24-megapixel photograph, and at the limit of each option.
from pictures import paint
from trials import trial

paint("camera.ppm", 6000, 4000)
assert trial("camera.ppm", packets=500, size=1200) == 3

paint("small.ppm", 640, 480)
assert trial("small.ppm", packets=200, size=300, every_layer=True) > 3
assert trial("small.ppm", packets=65535, size=32) == 3
trial("small.ppm", packets=30, size=65535)

paint("wide.ppm", 65535, 3)
trial("wide.ppm", packets=100, size=333, every_layer=True)
