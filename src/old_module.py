"""The Python side of old_module.stet."""
import taivutus
from stet import Entry


def headwords():
    return list(taivutus.STEMS)


def lookup(word):
    entry = taivutus.lookup(word)
    if entry is None:
        return None

    # An exception is reported as a fault of this noun, where a wrong type would end the program.
    for field, expected in [("type", int), ("gradation", str), ("strong", str), ("english", str)]:
        if type(entry[field]) is not expected:
            raise TypeError(f"the field '{field}' isn't of type {expected.__name__}")
    return Entry(entry["type"], entry["gradation"], entry["strong"], entry["english"])


def inflect(word, case, is_plural):
    return taivutus.inflect(word, case, is_plural)
