# Notes

## Open questions
None.

## What must always hold
1. A form that the rules and the old module disagree on is not in the key until I have ruled on it.
2. Every exercise has its answer in the key, with every correct form, so no student is marked wrong
   unfairly.
3. What I decide is obeyed and never lost. An answer in the key has every form that I last ruled
   right and none that I last ruled wrong, whatever the two sides give, and whatever capitals the
   form has there or in my file. No command loses a ruling, or a noun that I didn't replace or
   remove, even if two run at once or one is cut short.
4. A noun is never guessed at. One that's neither in the dictionary nor added, or whose entry is
   faulty, is reported. An added noun is used only if the rules make its headword and all the forms
   that I gave.
5. The comparison covers every form of every noun.
6. An explanation shows the changes that really made the form.
7. The exercises and the key from one run carry the same code. The exercises, their order and that
   code aren't changed by `--no-rare`, or by a ruling that neither frees an answer nor takes one out.
8. Exercises are never left beside another sheet's key, though a run that's cut short may leave the
   folder with no exercises. The exception is pages that are links into another folder, which can
   leave old exercises there beside a new key.
9. Adding, replacing or removing a noun changes no other noun's answers.
10. `--no-rare` never takes a form that isn't rare out of a table, and never leaves an answer blank.
11. Being a name changes nothing about a noun but its capitals.
12. With two genitives, the rules give every form that they give with either alone, and no other.

## Other rules

### Words and forms
- A † in a typed word is ignored. Only a headword is known: an inflected form, or a compound that I
  haven't added, is unknown.
- A form that I supply isn't marked rare, and comes after the other common forms. The order of the
  other common forms means nothing.
- `--no-rare` leaves out a rare form even if I ruled it right. Commands other than `table` and
  `sheets` refuse the option with 2.
- `explain` shows only forms that the rules make, and says if the form is held back or ruled wrong.

### Sheets
- If some nouns are unknown or faulty, the sheets are still written for the others. If none can be
  used, the folder is left as it was.
- The same nouns, options and rulings give the same sheets. A ruling doesn't change sheets that are
  already written.
- A sheet's code is six capitals or digits, and never has I, L, O or U, which are easily misread. It
  depends only on each exercise's noun, case and number, in order. The key says to check that the
  two codes match.
- No sheets are written if a page would take the place of the rulings file that's in use, even if
  that file hasn't been made yet.

### Rulings
- A ruling outlasts its dispute, until I change it. `compare` doesn't list it while its noun is
  unknown or faulty.
- A saved ruling's noun and form are matched and shown as if I had typed them, and of several that
  then name one form, the last counts. The file keeps them as I spelled them.
- A disputed form, or one that already has a ruling, can be ruled on even if it isn't one word. With
  `--overrule`, so can one that both sides give.
- If a command has a form that can't be ruled on, none of its rulings is saved. The refusal names
  the first such form, and mentions `--overrule` only if that would have allowed it.
- After an answer's disputed forms, `compare` lists its other forms that have a ruling, once each,
  in the order first ruled on. An answer with any ruling and no open dispute counts as "Ruled on".

### The rulings file
- A command that stops because the file that `--rulings` names is missing names that file, and does
  nothing else.
- A damaged file isn't overwritten. A saved entry that has lost its shape, by a missing or unknown
  field or a type that isn't a whole number, makes the file damaged.

### My nouns
- `add` exits with 1 and saves nothing if the old module has the headword, even with a faulty entry;
  if the headword isn't the letters a to z, å, ä and ö, with a plus or hyphen only between two
  letters; if the meaning is blank or has a control character; if the entry fails the checks that
  the old module's get; or if the rules don't make the headword and my three forms. It names the
  first of those four that doesn't fit, in the order that I typed them. A rare form fits.
- The meaning is kept as I typed it, and the file keeps my capitals, whether or not they make a name.
- A plus in one of my three forms is ignored. A noun is the same noun wherever its pluses are, so
  rautatie replaces rauta+tie.
- A name's form has a capital after its first hyphen if the headword has one after its first, and so
  on. An explanation's steps, and a noun that's named on standard error, have small letters.
- The rules take an added noun's stem from its headword, type and gradation. The old module gets
  that stem too, and takes a weak one from each genitive of mine. My three forms aren't rulings.
  In type 33 with gradation D, my genitive also says where the stem has its k.
- There may be spaces around the slash between two genitives. Any refusal by `add` also quotes each
  word of mine that has a slash, apart from the meaning, which may have one.
- With two genitives, `list` names the gradation. `explain` shows a form as it would with just the
  genitive that gives it, and with the gradation if both do.
- Type 27's implied F counts for an entry of mine that's already in the file, but not for one of the
  old module's.
- `list` and `compare` put added nouns last, in the order added, and a replaced one keeps its place.
- A saved entry is tidied and checked at each use as `add` would do it, and is faulty if `add` would
  refuse it. Of two entries for one word, the last counts.
- If the old module gains a word that I added, my entry is passed over in silence. It stays in the
  file until I remove it.
