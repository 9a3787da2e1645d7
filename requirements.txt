# List every package with its version, as pip freeze does, those that your own packages need included.
# files: src/arguments.py src/callees.py src/calls.py src/classes.py src/defaults.py src/effects.py
# files: src/entries.py src/exits.py src/following.py src/frames.py src/holders.py src/marks.py
# files: src/possible_zeros.py src/reads.py src/scopes.py src/shared_names.py src/starts.py
# files: src/touches.py src/translator.py src/trees.py
