// Imports each public module, so that a claim about the whole package is checked against them all.

import ./hardware
import ./simulator
import ./timetable
