# List every package with its version, as pip freeze does, those that your own packages need included.
# files: src/callees.py src/calls.py src/classes.py src/constants.py src/defaults.py src/effects.py
# files: src/exits.py src/frames.py src/holders.py src/marks.py src/scopes.py src/shared_names.py
# files: src/starts.py src/touches.py src/trees.py
