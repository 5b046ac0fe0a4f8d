# files: legacy/pageplan.py
