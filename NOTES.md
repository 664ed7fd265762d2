# Notes

## Open questions
None.

## What must always hold
1. A form that the rules and the old module disagree on is not in the key until I have ruled on it.
2. An answer in the key has every correct form, so no student is marked wrong unfairly.
3. A form that I last ruled wrong is never in the key, whatever capitals it has there or in my file,
   and my rulings are never lost.
4. A noun that's neither in the dictionary nor added, or whose entry is faulty, is reported and
   never guessed at.
5. Every exercise has its answer in the key.
6. The comparison covers every form of every noun.
7. An explanation shows the changes that really made the form.
8. An answer in the key has every form that I last ruled right and none that I last ruled wrong,
   whatever the two sides give.
9. A ruling that neither frees an answer nor takes one out changes no exercise, nor their order, nor
   the sheet's code.
10. The exercises and the key from one run carry the same code.
11. An added noun is used only if the rules make its headword and all the forms that I gave.
12. Adding, replacing or removing a noun changes no other noun's answers.
13. No command loses a ruling, or a noun that I didn't replace or remove, even if two run at once or
    one is cut short.
14. `--no-rare` never takes a form that isn't rare out of a table, and never leaves an answer blank.
15. The exercises, their order and the sheet's code are the same with `--no-rare` as without it.
16. Being a name changes nothing about a noun but its capitals.
17. With two genitives, the rules give every form that they give with either alone, and no other.

## Other rules
- Typed words are matched without regard to capitals or a †, and a noun that's named twice is used
  once. Only a headword is known: an inflected form, or a compound that I haven't added, is unknown.
- If some nouns are unknown or faulty, the sheets are still written for the others. If none can be
  used, the folder is left as it was.
- New sheets replace the ones in the folder. The same nouns, options and rulings give the same sheets.
- A ruling doesn't change sheets that are already written.
- The exercises and the key have "Sheet" and a code of six capitals or digits under their titles,
  and the key says to check that the two match. The code depends only on each exercise's noun, case
  and number, in order. It never has I, L, O or U, which are easily misread.
- No sheets are written if one of the pages would replace the rulings file that's in use, even
  if that file hasn't been made yet.
- A run that's cut short may leave the folder with no exercises, but never with exercises beside
  another sheet's key.
- The nominative singular is never asked, since it's the hint. A noun that has fewer possible
  exercises than `--per-noun` gets all that it has.
- A whole answer is held back while any disputed form in it lacks a ruling. A ruling on one form
  settles no dispute over another. An answer whose forms are all ruled wrong stays out of the key.
- A ruling outlasts its dispute, until I change it. It outlasts replacing or removing its noun too.
  `compare` doesn't list it while the noun is unknown or faulty, and it counts again once it's back.
- A saved ruling's noun and form are matched and shown as if I had typed them, and of several that
  then name one form, the last counts. The file keeps them as I spelled them.
- A disputed form, or one that already has a ruling, can be ruled on, even if it isn't one word.
  With `--overrule`, so can one that both sides give, and one that neither gives can be ruled right
  if it's one word: the letters a to z, å, ä and ö, with an apostrophe or a hyphen only between two
  letters.
- If a command has a form that can't be ruled on, none of its rulings is saved. The refusal names
  the first such form, and mentions `--overrule` only if that would have allowed it.
- After an answer's disputed forms, `compare` lists its other forms that have a ruling, once each,
  in the order first ruled on. An answer with any ruling and no open dispute counts as "Ruled on".
- If the file that `--rulings` names is missing, `rule` and `add` make it. The other commands name
  it, exit with 2 and do nothing else. Without the option, a missing rulings.json means no rulings
  and no added nouns. A damaged file stops every command with 2, and isn't overwritten.
- Rare forms are listed last. A form that I supply isn't marked rare, and comes after the other
  common forms. The order of the rest means nothing.
- With `--no-rare`, `table` and tables.html leave out the forms marked †, even one that I ruled
  right, and keep the rest in order. An answer that has only rare forms keeps them all. A table has
  the note on † only if it shows one. The option isn't saved, and other commands refuse it with 2.
  Students never see the key, so it keeps its rare forms.
- `explain` shows only forms that the rules make, and says if the form is held back or ruled wrong.
- `add` exits with 1 and saves nothing if the old module has the headword, even with a faulty entry;
  if the headword isn't the letters a to z, å, ä and ö, with a plus or hyphen only between two
  letters; if the meaning is blank or has a control character; if the entry fails the checks that
  the old module's get; or if the rules don't make the headword and my three forms. It names the
  first misfit, in that order, and what the rules make instead. A rare form fits.
- The meaning is kept as I typed it, and the file keeps my capitals, whether or not they make a name.
  A plus in one of my three forms is ignored.
- A name's form has a capital after its first hyphen if the headword has one after its first, and so
  on. An explanation's steps, and a noun that's named on standard error, have small letters.
- The rules take an added noun's stem from its headword, type and gradation. The old module gets
  that stem too, and takes a weak one from each genitive of mine. My three forms aren't rulings.
  In type 33 with gradation D, my genitive also says where the stem has its k.
- There may be spaces around the slash between two genitives. Any refusal by `add` also quotes each
  word of mine that has a slash, apart from the meaning, which may have one.
- With two genitives, `list` names the gradation as usual. `explain` shows a form as it would with
  just the genitive that gives it, and with the gradation if both do.
- An entry of mine with type 27 and no gradation counts as having F, even if it's already in the
  file. One of the old module's doesn't.
- A noun is the same noun wherever its pluses are, so rautatie replaces rauta+tie.
- `list` and `compare` put added nouns last, in the order added, and a replaced one keeps its place.
- A saved entry is tidied and checked at each use as `add` would do it, and is faulty if `add` would
  refuse it. It can still be replaced or removed. Of two entries for one word, the last counts.
- A saved entry that has lost its shape, by a missing or unknown field or a type that isn't a whole
  number, makes the file damaged.
- If the old module gains a word that I added, my entry is passed over in silence. It stays in the
  file until I remove it.
