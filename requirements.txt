# List every package with its version, as pip freeze does, those that your own packages need included.
# files: src/calls.py src/classes.py src/constants.py src/exits.py src/holders.py src/marks.py
# files: src/scopes.py src/shared_names.py
