# Finnish Noun Tables

Makes case tables, fill-in exercises and an answer key for this week's Finnish nouns. The stems come
from the school's older Python module. The forms come from spelling rules that are compiled into
finite-state transducers and composed, and each form is checked against the old module's.

It has 96 nouns of 20 inflection types, in 11 cases, singular and plural, and you can add your own.

## Running it
Build it with `stet build -o tmp/nouns`, which needs Python 3.11 or later and a C compiler. Keep the
folder nouns.foreign beside the program.

    tmp/nouns list                       # the nouns that it knows
    tmp/nouns table kauppa käsi          # case tables, on the screen
    tmp/nouns sheets kauppa käsi meri    # tables.html, exercises.html and key.html, in sheets/
    tmp/nouns sheets talo --case illative --case genitive --per-noun 3 --seed 2 --out sheets/week2
    tmp/nouns explain kauppa kaupan      # each change in turn
    tmp/nouns compare                    # every form of every noun, against the old module

Print the pages from a browser. The explanation looks like this:

    kauppa → kaupan (genitive singular)
      kauppa+singular+genitive  dictionary           The stem is kauppa: type 9, like kala, with gradation B.
      kauppa+n                  endings              The genitive singular ends in -n.
      kaupa+n                   consonant gradation  The syllable is closed, so pp weakens to p.
      kaupan                    spelling             The ending joins the stem.

Where several forms are correct, the key lists them all, with † after a rare one.

To spare beginners the rare forms, give `table` or `sheets` the option `--no-rare`:

    tmp/nouns table kauppa hammas --no-rare
    tmp/nouns sheets kauppa hammas --no-rare

The tables then have *hampaiden / hampaitten*, without *hammasten†*. If your rulings have left an
answer with only rare forms, they stay. The exercises and their code don't change. **Nor does the
key,** which keeps the rare forms so that a student who writes one isn't marked wrong. The option is
for that run alone.

The exercises and the key have the same code under their titles, such as "Sheet 7KD2QX". Check that
the key's matches the students' before you mark. A ruling that frees an answer, or takes one out, can
give other exercises when you write the sheets again, and so another code. Any other ruling keeps
the exercises and the code, so mark with the newest key that matches.

The exit code is 1 if something needs your attention, such as an unknown noun, a refused noun or
ruling, or a dispute that `compare` found open. It's 2 for a wrong command line or a file that can't
be used.

## Adding a noun
Give the headword and a textbook's three forms: the genitive singular, the partitive singular and
the partitive plural. Then give the Kotus type, the gradation letter if there is one, and the meaning.

    tmp/nouns add kaupunki kaupungin kaupunkia kaupunkeja --type 5 --gradation G --meaning town
    tmp/nouns add rauta+tie rautatien rautatietä rautateitä --type 19 --meaning railway
    tmp/nouns remove kaupunki

`add` prints the noun's table, and from then on it works like any other. If the rules don't make one
of your forms, it says what they make instead and saves nothing. Add a noun again to replace it. A
word that the old module has can't be added.

In a compound, put a plus before the last part, unless it has a hyphen there as *linja-auto* does.
Only that part is inflected, so give its type and gradation. Other commands take the word without
the plus.

If the gradation is optional, give both genitives, in either order:

    tmp/nouns add vihko vihon/vihkon vihkoa vihkoja --type 1 --gradation D --meaning notebook

Each answer then has the forms with the gradation and then those without, as in *vihossa / vihkossa*.
This is for types 1, 5, 7, 9 and 10, with a gradation letter. The rules have to make one genitive
with the gradation and the other without, and any other use of the slash is refused. So other
missing variants, such as *vuuan* from *vuoka*, need `--overrule`.

For a name, begin the headword and all your forms with a capital.

    tmp/nouns add Etelä-Suomi Etelä-Suomen Etelä-Suomea Etelä-Suomia --type 7 --meaning 'the south'

It keeps that capital, and any that directly follows a hyphen in its headword, but no others. So do
all its forms, even those that you supply by a ruling.

Your nouns are kept in the rulings file. One that an edit there has spoiled is reported as faulty
until you replace or remove it. Rulings outlast their noun, and count again once it's back.

These are the limits:
- **Only some types are covered:** 1, 2, 3, 5, 6, 7, 9, 10, 11, 12, 18, 19, 24, 26, 27, 33, 38, 39, 41
  and 48. So *mies* (42) and *lapsi* (29) can't be added. Gradation is covered in types 1, 5, 7, 9,
  10, 27, 33, 41 and 48. Type 27, like *käsi*, gets gradation F if you give it none.
- **Each type takes only some stems,** so the headword has to end as this table says. With a
  gradation, its consonants have to come just before the headword's last vowel, or in type 33 before
  a diphthong in i, as in *kerroin*. They can't begin the word.

  | Types | Ends in | Types | Ends in |
  |-|-|-|-|
  | 1, 2 | o, u, y, ö | 19 | ie, uo, yö |
  | 3 | ao, eo, io, uo, yo, eö, iö, ie, oe | 27 | si |
  | 5, 6, 7, 24, 26 | i | 33 | n |
  | 9 | a | 38 | nen |
  | 10, 11, 12 | a, ä | 39 | s |
  | 18 | aa, ee, ii, uu, yy, ää, ai, ei, oi, äi | 41 | a vowel and s |
  | | | 48 | a vowel |

- **A wrong type that makes the same three forms isn't caught,** and `compare` can't find it either,
  since both sides use your type. *Vapaa* is type 17, but passes as 18 and gets *vapaahan* for
  *vapaaseen*. So read the table that `add` prints.
- **A name and a common noun can't share a spelling,** since matching ignores capitals. *Suomi* and
  *suomi* are one noun, with the same rulings and sheet codes, and adding either replaces the other.
  *Meri* can't be added, because the old module has *meri*.
- A noun that's only plural (*housut*), or is of type 5 but ends in a consonant (*golf*), is refused.
  So is *aie*, which the rules take for *aika*. A compound's first part is never inflected.

## Ruling on a disagreement
If only one side gives a form, that answer stays out of the tables, the exercises and the key until
you've ruled on each such form. `compare` lists them.

    tmp/nouns rule meri partitive singular --right merta --wrong mertä

Rulings are kept in rulings.json in the current folder, or in the file that `--rulings` names. Rule
again to change your mind. If the named file doesn't exist, `rule` and `add` make it, while the
other commands stop with exit code 2.

**Run it from the folder that has your rulings.json, or name the file with `--rulings`.** From any
other folder it finds no rulings, and doesn't say so. Disputed answers are held back again, forms
that you supplied are missing from the key, and those that you overruled are back in it. Your own
nouns are unknown. A ruling or a noun that's added there starts a second file.

Ten answers are in dispute at the start, because the old module was written with three shortcuts. It
gives *mertä* and *vertä*, leaves the apostrophe out of *rei'issä* and its like, and lacks the rare
*omenojen* and *omenoja*. An added noun may meet other shortcuts: for *päärynä* it gives
*päärynoissä* and the like, so those plurals await your ruling.

## Overruling both sides
You have the last word on every form. With `--overrule` you can rule out a form that both sides
give, or supply one that neither does.

    tmp/nouns rule vuosi essive singular --overrule --right vuonna

The tables and the key then have *vuotena / vuonna*. It isn't built in because it doesn't fit the
exercise's sentence, where the key will now accept it too. A form that you supply has to be one word
of the letters a to z, å, ä and ö, with an apostrophe or a hyphen only between two letters. Nothing
else checks its spelling, and `explain` can't show how it's made. `compare` lists these rulings too,
with `both sides` or `neither side`.

## Changing the dictionary or a rule
Its nouns are in legacy/taivutus.py, and rules in src/finnish.rules. The notation is described at the
top of src/notation.stet. Both files are built into the program, so build it again and run `compare`.
A new rule also needs a line in `worked_steps`, in src/grammar.tests.

Read a new noun's table yourself too, since `compare` can't find a mistake that both sides make.
They share its type, so *kana* entered as type 10 gets *kanien* from both. The dictionary can't mark
a compound, so *rautatie* would get *rautatiessa* there. Use `add` for those.

## What's proved
The two sides are the spelling rules and the old module. The proofs take what each gives as it is,
so they don't show that it's good Finnish. They also stop short of three jobs, which are only tested:
- handing each command the words and options that you typed, apart from `--no-rare`, and passing on
  its exit code
- laying out the answers as text or HTML
- writing the files, once their contents have been worked out

These rules are proved:
- **The key.** An exercise is set only if each form that just one side gives for it has a ruling.
  Its answer has exactly the forms that you last ruled right for that noun, case and number, and
  those that both sides give and that have no ruling.
- **The tables.** Their answers are decided in the same way, on the screen and on the page. Each
  exercise has its table's answer, before any rare forms are left out. An answer is held back only
  while a disputed form has no ruling, or if all its forms are ruled wrong. The forms that are
  marked rare come last.
- **Leaving out rare forms.** With `--no-rare`, each answer in a table has just its forms that aren't
  marked rare, in the same order, or all of its forms if every one is rare. So none is left blank.
  Without the option, no form is left out. Either way, the exercises are chosen from the whole tables.
- **Choosing exercises.** They're drawn from all the answers in the chosen cases that aren't held
  back, except the nominative singular. Each noun gets the number asked for, or all that it has, and
  nothing is asked twice. This relies on a noun that you name twice being used once, which is only
  tested.
- **The comparison.** Each noun is compared in every case and number, on all of each side's forms.
  `compare` passes only if every noun of the old module's and of yours was compared, and no dispute
  is open. It exits with 1 only for an open dispute or a refused noun. It lists just the forms that
  are disputed or have a ruling.
- **Looking a noun up.** You get the word that you asked for, and it's unknown exactly when the old
  module lacks it and you haven't added it. If the old module has it, its stem, type, gradation and
  meaning come from there, and never from your entry.
- **Added nouns.** One is used or saved only if the rules make its headword and your three forms. In
  `table` and `sheets`, it comes from its entry in your file, with the gradation that you gave, or F
  if you gave type 27 none. It's only tested that it has the type and meaning that you gave, that a
  good noun is accepted, and that one is refused for the other reasons.
- **Two genitives.** They're accepted only if the rules make one with the gradation and the other
  without. The rules' side of each answer then has just the forms made in those two ways, once each.
  Their order, and that they're the same as with each genitive alone, are only tested.
- **Adding, replacing and removing.** Only `add` saves a noun. Only `remove` drops one, and just the
  one that you name. The file's new contents keep every ruling, and every other noun's entry. That
  the old module's forms for those nouns stay the same is only tested.
- **Rulings.** Only `rule` saves any, and it saves just the verdicts that you gave, for that noun,
  case and number. A new ruling counts, and changes the ruling on no other form. The file's new
  contents keep all your nouns and earlier rulings.
- **Reading your file.** `table` and `sheets` use what the file holds, and go on without it only if
  it's missing. A damaged file stops the other commands too, but that isn't proved. If the file that
  `--rulings` names is missing or can't be opened, every command but `rule` and `add` stops with
  code 2, prints no results and saves no sheets.
- **Edited rulings.** A form has the verdict of the last ruling in your file that names it, once
  that ruling's noun and form are tidied as typed words are. The tidying itself is only tested.
- **What may be ruled on.** Nothing is saved unless each form is disputed or already has a ruling.
  With `--overrule`, it may also be one that both sides give, or any word that you rule right. What
  counts as a word is only tested.

## What's only tested
- That the forms are good Finnish. They're tested against hand-written forms for each type and
  gradation, and against the old module for every noun. One author wrote all three, so a teacher's
  eye is still worth having, most of all on the rare variants.
- Reading the rules, on examples. Compiling and composing them, against slow and obvious versions,
  on generated cases and on every form of every noun.
- Explanations. Every step of every form, with its stage and reason, is compared with a model that
  uses no transducers. Each rule that a reader can see also has a step that was worked by hand.
  A reason's condition, such as "After one vowel", is checked on stems of every allowed ending.
- Names: which entries are names, that they have their capitals in every command and on every page
  and differ in nothing else, and that a capital never turns one form into another.
- Laying out the pages and the printed tables, whose answers are read back for the whole dictionary,
  marking rare forms, and where a supplied form goes among the common ones.
- Tidying the spelling of typed words and of the old module's forms, which changes none of its
  present forms.
- Finding an added noun's stem, and splitting a compound. Every noun of the dictionary is also added
  as a compound's last part, and has to get its own forms on both sides, apart from the old module's
  second weak stem of *ruoka*.
- That a faulty entry is reported and doesn't stop the run, on odd values in the real Python.
- The messages, the order of `list` and `compare`, and the totals.
- The sheet's code: that both pages have the same one, and that other exercises get another. Two
  different sheets have about one chance in a billion of sharing one.
- That `--no-rare` changes nothing in exercises.html, key.html or what `sheets` prints, and that a
  table has its note on † only if it shows one. These are tested on the whole dictionary.
- That a ruling which neither frees an answer nor takes one out keeps the exercises and the code.
- Writing the files: two runs at once, each single fault that the simulated disk has, and a power
  cut at each change. Several faults in one run aren't all tried.

## What's checked on every run
Each entry that's used is validated, and its stem has to give back its headword. An added noun's
three forms are checked each time too, which is why the proof about them holds. No page may replace
the rulings file: that check is proved to come before every save, and what it finds is only tested.
Nothing is proved about the Python.
