"""The Python side of old_module.stet.

An exception is reported as a fault of one noun, where a result that doesn't fit the port would end
the program. So everything is checked before it's returned.
"""
import functools
import importlib.util
import threading

import taivutus
from stet import Entry


def _is_text(value):
    return type(value) is str and not any("\ud800" <= char <= "\udfff" for char in value)


def _text(value, name):
    if not _is_text(value):
        raise TypeError(f"{name} isn't text")
    return value


def _number(value, name):
    if type(value) is not int or value.bit_length() > 63:
        raise TypeError(f"{name} isn't a whole number of at most 63 bits")
    return value


def headwords():
    # One that isn't text is spelled out, and will be reported as unknown.
    return [word if _is_text(word) else ascii(word) for word in taivutus.STEMS]


def lookup(word):
    entry = taivutus.lookup(word)
    if entry is None:
        return None

    return Entry(
        _number(entry["type"], "its type"),
        _text(entry["gradation"], "its gradation"),
        _text(entry["strong"], "its stem"),
        _text(entry["english"], "its meaning"),
    )


@functools.cache
def _spare_module():
    """Returns a second copy of the old module, so that the real one's dictionary never changes."""
    spare = importlib.util.module_from_spec(taivutus.__spec__)
    taivutus.__spec__.loader.exec_module(spare)
    return spare


_spare_lock = threading.Lock()


def _inflect_lent(word, case, is_plural, lent):
    entry, last_part = lent.entry, word.removeprefix(lent.prefix)
    row = (entry.kotus_type, entry.gradation, entry.stem, " ".join(lent.weak_stems), entry.english)
    with _spare_lock:
        spare = _spare_module()
        spare.STEMS = {last_part: row}
        return [lent.prefix + form for form in spare.inflect(last_part, case, is_plural)]


def inflect(word, case, is_plural, lent):
    if lent is None:
        forms = taivutus.inflect(word, case, is_plural)
    else:
        forms = _inflect_lent(word, case, is_plural, lent)
    return [_text(form, "a form") for form in forms]
