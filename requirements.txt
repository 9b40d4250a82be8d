# files: python/variant_notes.py
