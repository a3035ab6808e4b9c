# The Python code needs no packages.
# files: python/shorthand.py
