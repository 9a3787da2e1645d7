# List every package with its version, as pip freeze does, those that your own packages need included.
# files: src/callees.py src/calls.py src/classes.py src/constants.py src/effects.py src/exits.py
# files: src/frames.py src/holders.py src/marks.py src/scopes.py src/shared_names.py src/touches.py
