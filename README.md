# Finnish Noun Tables

This program is for a teacher of Finnish. You give it this week's nouns, and it writes case tables,
fill-in exercises and an answer key for you to print. It can also show how a form is made, one
change at a time. It knows 96 nouns in 11 cases, singular and plural, and you can add your own.

Every form is worked out twice: by a set of spelling rules, and by the school's older Python module,
which also holds the dictionary. This page calls them the two sides. Where they disagree, the answer
stays off the sheets until you have ruled on it.

## Making a week's sheets
Build the program once, in this folder. You need Stet, Python 3.11 or later and a C compiler. If you
move the program afterward, keep the folder nouns.foreign beside it.

    stet build -o tmp/nouns

Then name this week's nouns. Type what follows the `$`, and the program prints the rest.

    $ tmp/nouns sheets kauppa käsi meri
    Left out: meri partitive singular (awaits a ruling)
    Wrote tables.html, exercises.html and key.html: 3 nouns, 12 exercises.

One answer was left out, because the rules give *merta* and the old module gives *mertä*. Say which
is right, and write the sheets again. Your ruling is kept for later weeks.

    $ tmp/nouns rule meri partitive singular --right merta --wrong mertä
    meri partitive singular: the key has merta
    $ tmp/nouns sheets kauppa käsi meri
    Wrote tables.html, exercises.html and key.html: 3 nouns, 12 exercises.

The three pages are in the folder sheets/, where they replace any earlier ones. Open them in a
browser and print them. The students get tables.html and exercises.html, and you keep key.html.
Where several forms are correct, the key lists them all, and the rare ones come last with a †.

The exercises and the key have the same code under their titles, such as "Sheet 7KD2QX". Check that
the key's code matches the students' before you mark. A ruling that frees an answer, or takes one
out, can give other exercises when you write the sheets again, and so another code. Any other ruling
keeps the exercises and the code, so mark with the newest key that matches.

### Choosing what's on them
    $ tmp/nouns sheets talo --case illative --case genitive --per-noun 3 --seed 2 --out sheets/week2
    Wrote tables.html, exercises.html and key.html: 1 noun, 3 exercises.

- `--case` asks only for the cases that you name. The nominative singular is never asked, since it's
  the hint.
- `--per-noun` sets the number of exercises for each noun, which is otherwise 4. A noun that has
  fewer gets all that it has, and a noun that you name twice is used once.
- `--seed` takes a number, and another number gives other exercises.
- `--out` names another folder for the pages.
- `--no-rare` spares beginners the rare forms, for that run alone. The tables then have *hampaiden /
  hampaitten*, without *hammasten†*. If your rulings have left an answer with only rare forms, they
  stay, and a table has its note on † only if it shows one. The exercises and their code don't
  change. **Nor does the key,** so a student who writes a rare form isn't marked wrong.

### What to watch for
- **Run the program from the folder that has your rulings.json, or name that file with `--rulings`.**
  A run from another folder ignores your rulings and doesn't say so, and so does a run where
  rulings.json is a broken link. Disputed answers are held back again, forms that you supplied are
  missing from the key, and those that you overruled are back in it. That key can have the same code
  as the right one. Your own nouns are unknown, and a ruling or a noun that you add from another
  folder starts a second file.
- **A sheet with no exercises still replaces the last one,** and the exit code is 0. This happens if
  every answer in the chosen cases is held back, so read the count that's printed.
- **Pages that are links into another folder can leave old exercises there beside a new key.** The
  two codes then differ.
- **`--out` is refused through a link inside sheets/,** such as sheets/usb, if it leads to a folder
  elsewhere. The same link works from outside sheets/.

## Looking things up
    tmp/nouns list                 # This lists the nouns that it knows.
    tmp/nouns table kauppa käsi    # This prints case tables. It takes --no-rare too.
    tmp/nouns compare              # This checks every form of every noun against the old module.

You can also ask how a form is made.

    $ tmp/nouns explain kauppa kaupan
    kauppa → kaupan (genitive singular)
      kauppa+singular+genitive  dictionary           The stem is kauppa: type 9, like kala, with gradation B.
      kauppa+n                  endings              The genitive singular ends in -n.
      kaupa+n                   consonant gradation  The syllable is closed, so pp weakens to p.
      kaupan                    spelling             The ending joins the stem.

Every command matches the words that you type without regard to capitals. The exit code is 1 if
something needs your attention, such as an unknown noun, a refused noun or ruling, or a dispute that
`compare` found open. It's 2 for a wrong command line or a file that can't be used.

## Ruling on a form
If only one side gives a form, that whole answer stays out of the tables, the exercises and the key
until you've ruled on each such form. `compare` lists them, and `rule` takes your verdicts, as it did
for *meri* above. Rule again to change your mind. An answer whose forms are all ruled wrong stays out.

Ten answers are in dispute at the start, because the old module was written with three shortcuts. It
gives *mertä* and *vertä*, leaves the apostrophe out of *rei'issä* and its like, and lacks the rare
*omenojen* and *omenoja*. An added noun may meet other shortcuts: for *päärynä* it gives
*päärynoissä* and the like, so those plurals await your ruling.

You have the last word on every form. With `--overrule` you can rule out a form that both sides
give, or supply one that neither does.

    $ tmp/nouns rule vuosi essive singular --overrule --right vuonna
    vuosi essive singular: the key has vuotena / vuonna

*Vuonna* isn't built in because it doesn't fit the exercise's sentence, where the key will now accept
it too. A form that you supply has to be one word of the letters a to z, å, ä and ö, with an
apostrophe or a hyphen only between two letters. Nothing else checks its spelling, and `explain`
can't show how it's made. `compare` lists these rulings too, with `both sides` or `neither side`.

Your rulings and your nouns are kept in rulings.json in the current folder, or in the file that
`--rulings` names. If the named file doesn't exist, `rule` and `add` make it, while the other
commands stop with exit code 2. Without the option, a missing rulings.json just means that you have
no rulings or nouns yet. A damaged file stops every command with exit code 2.

## Adding a noun
Give the headword and a textbook's three forms: the genitive singular, the partitive singular and
the partitive plural. Then give the type, the gradation letter if there is one, and the meaning. The
types and letters are those of Kotus, the Institute for the Languages of Finland.

    tmp/nouns add kaupunki kaupungin kaupunkia kaupunkeja --type 5 --gradation G --meaning town
    tmp/nouns add rauta+tie rautatien rautatietä rautateitä --type 19 --meaning railway
    tmp/nouns remove kaupunki

`add` prints the noun's table, and from then on it works like any other. If the rules don't make one
of your forms, it says what they make instead and saves nothing. Add a noun again to replace it. A
word that the old module has can't be added.

In a compound, put a plus before the last part, unless it has a hyphen there as *linja-auto* does.
Only that part is inflected, so give its type and gradation. Other commands take the word without
the plus.

If the gradation is optional, give both genitives, in either order.

    tmp/nouns add vihko vihon/vihkon vihkoa vihkoja --type 1 --gradation D --meaning notebook

Each answer then has the forms with the gradation and then those without, as in *vihossa / vihkossa*.
This is for types 1, 5, 7, 9 and 10, with a gradation letter. The rules have to make one genitive
with the gradation and the other without, and any other use of the slash is refused. So other
missing variants, such as *vuuan* from *vuoka*, need `--overrule`.

For a name, begin the headword and all your forms with a capital.

    tmp/nouns add Etelä-Suomi Etelä-Suomen Etelä-Suomea Etelä-Suomia --type 7 --meaning 'the south'

It keeps that capital, and any that directly follows a hyphen in its headword, but no others. So do
all its forms, even those that you supply by a ruling.

If an edit of the rulings file spoils one of your nouns, it's reported as faulty until you replace or
remove it. Rulings outlast their noun, and count again once it's back.

### The limits on your nouns
- **Only some types are covered:** 1, 2, 3, 5, 6, 7, 9, 10, 11, 12, 18, 19, 24, 26, 27, 33, 38, 39, 41
  and 48. So *mies* (42) and *lapsi* (29) can't be added. Gradation is covered in types 1, 5, 7, 9,
  10, 27, 33, 41 and 48. Type 27, like *käsi*, gets gradation F if you give it none.
- **Each type takes only some stems,** so the headword has to end as this table says. With a
  gradation, its consonants have to come just before the headword's last vowel, or in type 33 before
  a diphthong in i, as in *kerroin*. They can't begin the word.

  | Types | Ends in | Types | Ends in |
  |-|-|-|-|
  | 1, 2 | o, u, y, ö | 19 | ie, uo, yö |
  | 3 | ao, eo, io, uo, yo, eö, iö, ie, oe | 27 | si |
  | 5, 6, 7, 24, 26 | i | 33 | n |
  | 9 | a | 38 | nen |
  | 10, 11, 12 | a, ä | 39 | s |
  | 18 | aa, ee, ii, uu, yy, ää, ai, ei, oi, äi | 41 | a vowel and s |
  | | | 48 | a vowel |

- **A wrong type that makes the same three forms isn't caught,** and `compare` can't find it either,
  since both sides use your type. Nouns of types 4 and 14 pass as 1 and 9, so *laatikko* lacks
  *laatikoita* and *mansikka* lacks *mansikoita*. *Vapaa* is type 17, but passes as 18 and gets
  *vapaahan* for *vapaaseen*. So read the table that `add` prints.
- **Replacing a noun can change its answers while the sheet's code stays the same.** If you replace
  *kuusi* (spruce, type 24) with *kuusi* (six, type 27), a new key has *kuudella* for *kuusella*
  under the old code. The new noun also inherits the old one's rulings.
- **A name and a common noun can't share a spelling,** since matching ignores capitals. *Suomi* and
  *suomi* are one noun, with the same rulings and sheet codes, and adding either replaces the other.
  *Meri* can't be added, because the old module has *meri*.
- A noun that's only plural (*housut*), or is of type 5 but ends in a consonant (*golf*), is refused.
  So is *aie*, which the rules take for *aika*. A compound's first part is never inflected.

## What's proved and what's only tested
A proof covers every input, and a test covers just the cases that it tries. The proofs take what each
side gives as it is, so they don't show that it's good Finnish, and nothing is proved about the Python.

### What's proved
- **The answers.** An answer is held back just while a disputed form has no ruling, or if all its
  forms are ruled wrong. Otherwise it has exactly the forms that you last ruled right, and those that
  both sides give and that have no ruling, with the rare ones last. This goes for the tables and the key.
- **Leaving out rare forms.** `--no-rare` takes just the rare forms out of the tables, unless an answer
  has no others, and keeps the rest in order. The exercises and the key come from the whole tables.
- **The exercises.** They're drawn from the answers in the chosen cases that aren't held back. Each
  noun gets the number that you asked for, or all that it has, and none of its answers is asked twice.
- **The comparison.** `compare` passes only if every form of every noun was compared and no dispute
  is open. It lists just the forms that are disputed or have a ruling.
- **The nouns.** A word is unknown exactly when the old module lacks it and you haven't added it. A
  noun of yours is saved or used only if the rules make its headword and all your forms, which is
  checked on every use. With two genitives, the rules give just the forms with and without the gradation.
- **Your file.** `rule` saves just the verdicts that you gave, and only if all of them are allowed.
  `add` and `remove` change just the noun that you name. The file's new contents keep every earlier
  ruling and every other noun, and no other command changes them. `table` and `sheets` use what the
  file holds, and go on without it only if it's missing and you didn't name it.

### What's only tested
- **The Finnish** is tested against hand-written forms for each type and gradation, and against the
  old module for every noun. One author wrote all three, so a teacher's eye is still worth having,
  most of all on which variants are marked rare.
- **Compiling the rules, and each step of an explanation,** are tested against slow and obvious
  versions, on every form of every noun.
- **Reading what you type** is tested on examples. That covers passing on your words and options,
  using a repeated noun once, tidying spellings, what counts as one word, and a name's capitals.
- **Reading a noun of yours** is tested for each type. That covers finding its stem, splitting a
  compound or two genitives, accepting a good entry, the other reasons for refusing one, and that it
  changes no other noun's forms in the old module.
- **What you see** is tested by reading it back: the pages, the printed tables, the messages and most
  exit codes. So is the sheet's code, and what leaves it unchanged. Two different sheets have about
  one chance in a billion of sharing a code.
- **Writing the files** is tested with two runs at once, with each single fault of a simulated disk,
  and with a power cut at each change. Several faults in one run aren't all tried. The check that no
  page replaces your rulings file is proved to come before every save, but what it finds is only tested.
- **Faults** are tested too: a damaged rulings file stops every command, and a faulty entry in the
  old module stops only its own noun.

## Changing the program
The dictionary is in legacy/taivutus.py, and the spelling rules are in src/finnish.rules, whose
notation is described at the top of src/notation.stet. The rules are compiled into finite-state
transducers and composed. Both files are built into the program, so after a change, build it again
and run `compare`. A new rule also needs a line in `worked_steps`, in src/grammar.tests.

Read a new noun's table yourself too, since `compare` can't find a mistake that both sides make.
They share its type, so *kana* entered as type 10 gets *kanien* from both. The dictionary can't mark
a compound, so *rautatie* would get *rautatiessa* there. Use `add` for those.

A noun passes through these modules in src/, in this order.
1. main.stet reads the command line (command_line.stet) and the rulings file (teacher_file.stet), and
   calls one of the commands in commands.stet. It also has the claims about the whole program.
2. entry_checks.stet finds the noun's entry, and has its checks in the order that they refuse it. A
   teacher's entry is read by added_nouns.stet, and noun_types.stet says what each type allows.
3. grammar.stet inflects the noun, and comparison.stet sets the old module's forms beside the rules'.
4. key.stet settles each answer under the rulings. verdicts.stet decides what may be ruled on.
5. exercises.stet chooses the exercises, sheets.stet writes the pages, and reports.stet lays out what's
   printed.

A module's tests are in the .tests file beside it. Each command's tests are in src/scenes/, where they
run the whole program on a simulated machine, and the scripts in test/ run the built one.

Before you commit, run `stet prove --thorough` and then `stet test --thorough --scripts`. NOTES.md has
the rules that any change has to keep, and `stet prove --list-claims` lists all that's proved.
