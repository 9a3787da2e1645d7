# Leftover Value Finder

Finds variables in Python scripts that carry one record's value into the next pass of a loop.
