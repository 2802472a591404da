# tealabel

Reads tea blend sheets, and prints a blend's ingredient label.
