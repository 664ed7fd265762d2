# files: legacy/taivutus.py
