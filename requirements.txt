# List every package with its version, as pip freeze does, those that your own packages need included.
# files: src/calls.py src/classes.py src/constants.py src/holders.py src/marks.py src/scopes.py
