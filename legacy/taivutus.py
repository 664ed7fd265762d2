"""The school's older noun module: a stem dictionary, and inflection coded by hand.

The new program still calls `lookup` for its stems. It calls `inflect` only to compare answers.
"""

# Each headword has its Kotus type, its Kotus gradation letter, its strong vowel stem, its weak
# vowel stems if it has any, and its meaning.
STEMS = {
    "aika": (9, "D", "aika", "aja", "time"),
    "avain": (33, "", "avaime", "", "key"),
    "bussi": (5, "", "bussi", "", "bus"),
    "eläin": (33, "", "eläime", "", "animal"),
    "hame": (48, "", "hamee", "", "skirt"),
    "hammas": (41, "H", "hampaa", "", "tooth"),
    "hevonen": (38, "", "hevose", "", "horse"),
    "hotelli": (5, "", "hotelli", "", "hotel"),
    "huone": (48, "", "huonee", "", "room"),
    "ihminen": (38, "", "ihmise", "", "person"),
    "ilta": (9, "I", "ilta", "illa", "evening"),
    "jalka": (9, "D", "jalka", "jala", "foot"),
    "joki": (7, "D", "joke", "joe", "river"),
    "juna": (10, "", "juna", "", "train"),
    "jälki": (7, "L", "jälke", "jälje", "track"),
    "jänis": (39, "", "jänikse", "", "hare"),
    "järvi": (7, "", "järve", "", "lake"),
    "kahvila": (12, "", "kahvila", "", "café"),
    "kala": (9, "", "kala", "", "fish"),
    "kampa": (9, "H", "kampa", "kamma", "comb"),
    "katu": (1, "F", "katu", "kadu", "street"),
    "kauppa": (9, "B", "kauppa", "kaupa", "shop"),
    "keittiö": (3, "", "keittiö", "", "kitchen"),
    "kenkä": (10, "G", "kenkä", "kengä", "shoe"),
    "kieli": (26, "", "kiele", "", "language"),
    "kirja": (9, "", "kirja", "", "book"),
    "kirje": (48, "", "kirjee", "", "letter"),
    "kirves": (41, "", "kirvee", "", "axe"),
    "kissa": (9, "", "kissa", "", "cat"),
    "kivi": (7, "", "kive", "", "stone"),
    "koe": (48, "D", "kokee", "", "exam"),
    "koira": (10, "", "koira", "", "dog"),
    "koulu": (1, "", "koulu", "", "school"),
    "kukka": (10, "A", "kukka", "kuka", "flower"),
    "kuppi": (5, "B", "kuppi", "kupi", "cup"),
    "kynä": (10, "", "kynä", "", "pen"),
    "kysymys": (39, "", "kysymykse", "", "question"),
    "käsi": (27, "F", "käte", "käde", "hand"),
    "lehti": (7, "F", "lehte", "lehde", "leaf"),
    "leipä": (10, "E", "leipä", "leivä", "bread"),
    "liike": (48, "A", "liikkee", "", "movement"),
    "lintu": (1, "J", "lintu", "linnu", "bird"),
    "lääkäri": (6, "", "lääkäri", "", "doctor"),
    "maa": (18, "", "maa", "", "country"),
    "meri": (24, "", "mere", "", "sea"),
    "metsä": (10, "", "metsä", "", "forest"),
    "museo": (3, "", "museo", "", "museum"),
    "mäki": (7, "D", "mäke", "mäe", "hill"),
    "naapuri": (6, "", "naapuri", "", "neighbour"),
    "nainen": (38, "", "naise", "", "woman"),
    "omena": (11, "", "omena", "", "apple"),
    "opas": (41, "B", "oppaa", "", "guide"),
    "opettaja": (10, "", "opettaja", "", "teacher"),
    "opiskelija": (12, "", "opiskelija", "", "student"),
    "osoite": (48, "C", "osoittee", "", "address"),
    "ovi": (7, "", "ove", "", "door"),
    "palvelu": (2, "", "palvelu", "", "service"),
    "pankki": (5, "A", "pankki", "panki", "bank"),
    "paperi": (6, "", "paperi", "", "paper"),
    "parta": (9, "K", "parta", "parra", "beard"),
    "pelto": (1, "I", "pelto", "pello", "field"),
    "perhe": (48, "", "perhee", "", "family"),
    "poika": (10, "D", "poika", "poja", "boy"),
    "puhelin": (33, "", "puhelime", "", "telephone"),
    "puhelu": (2, "", "puhelu", "", "phone call"),
    "puku": (1, "M", "puku", "puvu", "suit"),
    "puu": (18, "", "puu", "", "tree"),
    "päivä": (10, "", "päivä", "", "day"),
    "pää": (18, "", "pää", "", "head"),
    "pöytä": (10, "F", "pöytä", "pöydä", "table"),
    "ranta": (9, "J", "ranta", "ranna", "shore"),
    "reikä": (10, "D", "reikä", "reiä", "hole"),
    "rengas": (41, "G", "renkaa", "", "tyre"),
    "ruoka": (10, "D", "ruoka", "ruoa ruua", "food"),
    "saari": (26, "", "saare", "", "island"),
    "sade": (48, "F", "satee", "", "rain"),
    "silta": (9, "I", "silta", "silla", "bridge"),
    "soitin": (33, "C", "soittime", "", "instrument"),
    "suo": (19, "", "suo", "", "bog"),
    "sänky": (1, "G", "sänky", "sängy", "bed"),
    "talo": (1, "", "talo", "", "house"),
    "tekijä": (12, "", "tekijä", "", "author"),
    "tie": (19, "", "tie", "", "road"),
    "tunti": (5, "J", "tunti", "tunni", "hour"),
    "tuoli": (5, "", "tuoli", "", "chair"),
    "tyttö": (1, "C", "tyttö", "tytö", "girl"),
    "työ": (19, "", "työ", "", "job"),
    "uni": (24, "", "une", "", "dream"),
    "vastaus": (39, "", "vastaukse", "", "answer"),
    "veri": (26, "", "vere", "", "blood"),
    "vesi": (27, "F", "vete", "vede", "water"),
    "vieras": (41, "", "vieraa", "", "guest"),
    "vuosi": (27, "F", "vuote", "vuode", "year"),
    "ystävä": (10, "", "ystävä", "", "friend"),
    "yö": (19, "", "yö", "", "night"),
    "äiti": (5, "F", "äiti", "äidi", "mother"),
}

# These endings take the weak stem, in the singular and the plural. A is a or ä.
WEAK_ENDINGS = {
    "inessive": "ssA",
    "elative": "stA",
    "adessive": "llA",
    "ablative": "ltA",
    "allative": "lle",
    "translative": "ksi",
}


def lookup(word):
    """Returns the word's entry, or None if it isn't in the dictionary."""
    if word not in STEMS:
        return None
    kind, gradation, strong, weak, english = STEMS[word]
    return {
        "type": kind,
        "gradation": gradation,
        "strong": strong,
        "weak": weak.split() or [strong],
        "english": english,
    }


def inflect(word, case, plural):
    """Returns every form of the word in that case. Raises KeyError for an unknown word or case."""
    entry = lookup(word)
    if entry is None:
        raise KeyError(word)
    forms = _plural(word, entry, case) if plural else _singular(word, entry, case)
    a = "a" if any(letter in "aou" for letter in word) else "ä"
    return [form.replace("A", a) for form in forms]


def _singular(word, entry, case):
    kind, strong = entry["type"], entry["strong"]
    if case == "nominative":
        return [word]
    if case == "genitive":
        return [stem + "n" for stem in entry["weak"]]
    if case == "essive":
        return [strong + "nA"]
    if case == "partitive":
        if kind in (3, 18, 19):
            return [word + "tA"]
        if kind >= 24:
            return [_consonant_stem(word, entry) + "tA"]
        return [strong + "A"]
    if case == "illative":
        if kind in (18, 19):
            return [strong + "h" + strong[-1] + "n"]
        if kind in (41, 48):
            return [strong + "seen"]
        return [strong + strong[-1] + "n"]
    return [stem + WEAK_ENDINGS[case] for stem in entry["weak"]]


def _consonant_stem(word, entry):
    if entry["type"] in (33, 39, 41):
        return word
    if entry["type"] == 48:
        return word + "t"
    return entry["strong"][:-1]


def _plural_stems(word, kind, stem):
    """Returns the stems that the plural endings are added to. Each ends in i."""
    if kind in (1, 2, 3):
        return [stem + "i"]
    if kind in (5, 6):
        return [stem[:-1] + "ei"]
    if kind in (9, 12):
        return [stem[:-1] + ("oi" if stem[-1] == "a" else "öi")]
    if kind == 11:
        return [stem[:-1] + "i", stem[:-1] + "oi"]
    if kind == 19:
        return [stem[:-2] + stem[-1] + "i"]
    if kind == 27:
        return [word]
    return [stem[:-1] + "i"]


def _plural(word, entry, case):
    kind = entry["type"]
    stems = _plural_stems(word, kind, entry["strong"])
    if case == "nominative":
        return [stem + "t" for stem in entry["weak"]]
    if case == "genitive":
        return _genitive_plural(word, entry, stems)
    if case == "partitive":
        return _partitive_plural(kind, stems)
    if case == "essive":
        return [stem + "nA" for stem in stems]
    if case == "illative":
        if kind in (41, 48):
            return [stems[0] + "siin", stems[0] + "hin"]
        return [stem + ("hin" if stem[-2] in "aeiouyäö" else "in") for stem in stems]
    ending = WEAK_ENDINGS[case]
    return [stem + ending for weak in entry["weak"] for stem in _plural_stems(word, kind, weak)]


def _genitive_plural(word, entry, stems):
    kind, strong = entry["type"], entry["strong"]
    forms = []
    if kind in (1, 2, 9):
        forms.append(stems[0][:-1] + "jen")
    if kind in (5, 6):
        forms.append(word + "en")
    if kind in (7, 10, 11, 24, 26, 27, 33, 38, 39):
        forms.append(stems[0] + "en")
    if kind in (2, 3, 6, 11, 12, 18, 19, 41, 48):
        forms += [stems[-1] + "den", stems[-1] + "tten"]
    if kind in (24, 26, 27, 33, 38, 39, 41):
        forms.append(_consonant_stem(word, entry) + "ten")
    if kind in (9, 10, 11, 12):
        forms.append(strong + "in")
    return forms


def _partitive_plural(kind, stems):
    forms = []
    if kind in (1, 2, 5, 6, 9):
        forms.append(stems[0][:-1] + "jA")
    if kind in (7, 10, 11, 24, 26, 27, 33, 38, 39):
        forms.append(stems[0] + "A")
    if kind in (2, 3, 6, 11, 12, 18, 19, 41, 48):
        forms.append(stems[-1] + "tA")
    return forms
