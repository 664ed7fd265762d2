# Finnish Noun Tables

Makes case tables, fill-in exercises and an answer key for this week's Finnish nouns. The stems come
from the school's older Python module. The forms come from spelling rules that are compiled into
finite-state transducers and composed, and each form is checked against the old module's.

It has 96 nouns of 20 inflection types, in 11 cases, singular and plural.

## Running it
Build it with `stet build -o tmp/nouns`, which needs Python 3.11 or later and a C compiler. Keep the
folder nouns.foreign beside the program.

    tmp/nouns list                       # the nouns that it knows
    tmp/nouns table kauppa käsi          # case tables, on the screen
    tmp/nouns sheets kauppa käsi meri    # tables.html, exercises.html and key.html, in sheets/
    tmp/nouns sheets talo --case illative --case genitive --per-noun 3 --seed 2 --out sheets/week2
    tmp/nouns explain kauppa kaupan      # each change in turn
    tmp/nouns compare                    # every form of every noun, against the old module

Print the pages from a browser. The explanation looks like this:

    kauppa → kaupan (genitive singular)
      kauppa+singular+genitive  dictionary           The stem is kauppa: type 9, like kala, with gradation B.
      kauppa+n                  endings              The genitive singular ends in -n.
      kaupa+n                   consonant gradation  The syllable is closed, so pp weakens to p.
      kaupan                    spelling             The ending joins the stem.

Where several forms are correct, the key lists them all, with † after a rare one.

The exit code is 1 if something needs your attention, such as an unknown noun, a refused ruling or
a dispute that `compare` found open. It's 2 for a wrong command line or a file that can't be used.

## Ruling on a disagreement
If only one side gives a form, that answer stays out of the tables, the exercises and the key until
you've ruled on each such form. `compare` lists them.

    tmp/nouns rule meri partitive singular --right merta --wrong mertä

Rulings are kept in rulings.json in the current folder, or in the file that `--rulings` names. Rule
again to change your mind.

Ten answers are in dispute at the start, because the old module was written with three shortcuts. It
gives *mertä* and *vertä*, leaves the apostrophe out of *rei'issä* and its like, and lacks the rare
*omenojen* and *omenoja*.

## Adding a noun or a rule
Nouns are in legacy/taivutus.py, and rules in src/finnish.rules. The notation is described at the
top of src/notation.stet. Both files are built into the program, so build it again and run `compare`.

## What's proved
- Deciding an answer: each of its forms is given by both sides or was ruled right, and none was
  ruled wrong. It has every form that either side gives, unless that was ruled wrong. It's held back
  only while a disputed form has no ruling, or if every form was ruled wrong.
- Adding a ruling makes it count, and changes the ruling on no other form.
- A noun that's found is the word that was looked up, with the stem that the dictionary gave for it.
- A noun's comparison has a cell for every case and number.
- The exercises that are drawn from have the answers that are in their noun's table.

## What's only tested
- That the forms are good Finnish. They're tested against hand-written forms for each type and
  gradation, and against the old module for every noun. One author wrote all three, so a teacher's
  eye is still worth having, most of all on the rare variants.
- Compiling rules and composing transducers, against slow and obvious versions on generated cases.
- That an explanation reaches its form, for every form of every noun.
- Putting the answers in tables, drawing the exercises and writing the pages.
- Saving rulings and sheets, including two runs at once and a crash partway.

Each dictionary entry is validated on every run, and so is its stem giving back its headword. Nothing
is proved about the Python.
