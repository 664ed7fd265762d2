# Notes

## Open questions
- **What is a disagreement, where a case has several forms?** Here it's any form that only one of
  the two sides gives. The whole answer is held back until each such form has a ruling, since a key
  with only the undisputed forms could have a student marked wrong.
- **May the teacher give a form that neither side gives?** Not today. If she rules every form of a
  case wrong, it stays out of the key.
- **May she rule out a form that both sides give?** Not today, unless it already has a ruling. This
  guards against typing slips, but a mistake that the two share can then be mended only in the code.
- **Should the essive of vuosi include vuonna?** Both sides give only vuotena, which is the form
  that the exercise's sentence calls for. So the table lacks the everyday form for "in the year".
- **Should a file that `--rulings` names have to exist?** Not today, so a slip in its name, like a
  run from another folder, means no rulings. Disputed answers are then held back.
- **Does a ruling outlast its dispute?** Here it does, until she changes it: a form that was ruled
  wrong stays out even if both sides later give it, and one that was ruled right stays in even if
  neither does. `compare` lists only present disputes. The other way is to ask her again.

## What must always hold
1. A form that the rules and the old module disagree on is not in the key until I have ruled on it.
2. An answer in the key has every correct form, so no student is marked wrong unfairly.
3. A form that I ruled wrong is never in the key, and my rulings are never lost.
4. A noun that isn't in the dictionary, or whose entry is faulty, is reported and never guessed at.
5. Every exercise has its answer in the key.
6. The comparison covers every form of every noun.
7. An explanation shows the changes that really made the form.

## Other rules
- Typed words are matched without regard to capitals or a †, and a noun that's named twice is used
  once. Only a headword is known: an inflected form or a compound of known nouns is unknown.
- If some nouns are unknown or faulty, the sheets are still written for the others. If none can be
  used, the folder is left as it was.
- New sheets replace the ones in the folder. The same nouns, options and rulings give the same sheets.
- A ruling doesn't change sheets that are already written. Writing them again after one can give
  other exercises, so the new key may not fit the ones that were handed out.
- No sheets are written if one of the pages would replace the rulings file that's in use, even
  if that file hasn't been made yet.
- A run that's cut short may leave the folder with no exercises, but never with exercises beside
  another sheet's key.
- The nominative singular is never asked, since it's the hint. A noun that has fewer possible
  exercises than `--per-noun` gets all that it has.
- Only a disputed form, or one that already has a ruling, can be ruled on. If a command has one form
  that can't, none of its rulings is saved.
- A missing rulings file means no rulings. A damaged one stops the run, and isn't overwritten.
- Rare forms are listed last. The order of the others means nothing.
- `explain` shows only forms that the rules make, and says if the form is held back or ruled wrong.
