# Notes

## Open questions
- **May `--overrule` rule right a form that isn't one word, if it already has a ruling?** Here it
  may, since `rule` accepts that without the option. Only a ruling that was typed into the file by
  hand, or one on an odd form that a side used to give, can lead to this.
- **Should `compare` list the rulings on a noun that's now unknown or faulty?** Not today, since
  that noun has no answers. They stay in the file, and count again once the noun is back.

## What must always hold
1. A form that the rules and the old module disagree on is not in the key until I have ruled on it.
2. An answer in the key has every correct form, so no student is marked wrong unfairly.
3. A form that I ruled wrong is never in the key, and my rulings are never lost.
4. A noun that isn't in the dictionary, or whose entry is faulty, is reported and never guessed at.
5. Every exercise has its answer in the key.
6. The comparison covers every form of every noun.
7. An explanation shows the changes that really made the form.
8. An answer in the key has every form that I last ruled right and none that I last ruled wrong,
   whatever the two sides give.
9. A ruling that neither frees an answer nor takes one out changes no exercise, nor their order, nor
   the sheet's code.
10. The exercises and the key from one run carry the same code.

## Other rules
- Typed words are matched without regard to capitals or a †, and a noun that's named twice is used
  once. Only a headword is known: an inflected form or a compound of known nouns is unknown.
- If some nouns are unknown or faulty, the sheets are still written for the others. If none can be
  used, the folder is left as it was.
- New sheets replace the ones in the folder. The same nouns, options and rulings give the same sheets.
- A ruling doesn't change sheets that are already written.
- The exercises and the key have "Sheet" and a code of six capitals or digits under their titles,
  and the key says to check that the two match. The code depends only on each exercise's noun, case
  and number, in order. It never has I, L, O or U, which are easily misread.
- No sheets are written if one of the pages would replace the rulings file that's in use, even
  if that file hasn't been made yet.
- A run that's cut short may leave the folder with no exercises, but never with exercises beside
  another sheet's key.
- The nominative singular is never asked, since it's the hint. A noun that has fewer possible
  exercises than `--per-noun` gets all that it has.
- A whole answer is held back while any disputed form in it lacks a ruling. A ruling on one form
  settles no dispute over another. An answer whose forms are all ruled wrong stays out of the key.
- A ruling outlasts its dispute, until I change it.
- A disputed form, or one that already has a ruling, can be ruled on. With `--overrule`, so can one
  that both sides give, and one that neither gives can be ruled right if it's one word: the letters
  a to z, å, ä and ö, with an apostrophe or a hyphen only between two letters.
- If a command has a form that can't be ruled on, none of its rulings is saved. The refusal names
  the first such form, and mentions `--overrule` only if that would have allowed it.
- After an answer's disputed forms, `compare` lists its other forms that have a ruling, once each,
  in the order first ruled on. An answer with any ruling and no open dispute counts as "Ruled on".
- If the file that `--rulings` names is missing, `table`, `sheets`, `explain` and `compare` name it,
  exit with 2 and do nothing else, while `rule` makes it. Without the option, a missing rulings.json
  means no rulings. A damaged file stops the run, and isn't overwritten.
- Rare forms are listed last. A form that I supply isn't marked rare, and comes after the other
  common forms. The order of the rest means nothing.
- `explain` shows only forms that the rules make, and says if the form is held back or ruled wrong.
