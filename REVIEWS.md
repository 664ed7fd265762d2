# Reviews

## 2027-01-06, at e2b6f55
Tried on the built program:
- The tables of all 96 nouns, read in five cases, and about 70 entries for `add`: odd stems, lost
  k's, loanwords, compounds and one-letter words. The Finnish is judged without a dictionary at hand.
- Explanations, rulings with and without `--overrule`, edge values of the options, and `--no-rare`
  on the whole dictionary.
- A rulings file that's empty, cut short, edited, piped in, linked, or in a page's place.
- 60 runs of `add`, `rule` and `sheets` at once, and 300 runs with a kill at a random moment. Nothing
  was lost, and no exercises were left beside another sheet's key.
- 2,000 added nouns with 4,000 rulings. `compare` took about a second.

Nothing wrong was found in the dictionary's forms, and nothing panicked. There are two small bugs.

### Bugs
1. **Ordinary nouns of a covered type can't be added.**

       add päärynä päärynän päärynää päärynöitä --type 11 --meaning pear
       add kerroin kertoimen kerrointa kertoimia --type 33 --gradation K --meaning factor

   Both should be added. The forms and types are right, README.md says that type 11 and gradation in
   type 33 are covered, and none of its limits applies. (NOTES.md lets an entry fail "the checks that
   the old module's get", but gives a limit on stems only for type 18.) Both exit with 1, saying "a
   stem of type 11 has to end in one of: a" and "the stem has no rt for gradation K". The first
   invites a wrong type: *päärynä* passes as 12, and then lacks *päärynien* and *päärynissä*, with no
   warning. *Oboe* (3), *uros : uroon* (41) and *ori* (48) are refused for their stems too.

2. **A ruling that was edited by hand to have a capital misses its form, and can't be changed.**
   Put this in rulings.json, and run `sheets vuosi --case essive`:

       {"rulings": [
         {"noun": "vuosi", "slot": {"case": "essive", "number": "singular"}, "form": "Vuonna", "verdict": "right"},
         {"noun": "vuosi", "slot": {"case": "essive", "number": "singular"}, "form": "Vuotena", "verdict": "wrong"}]}

   The key should have just *vuonna*, or else the file should be refused. NOTES.md says that capitals
   don't matter in typed words, and that a form that's ruled wrong is never in the key. The key has
   *vuotena / Vuonna*, and the exit code is 0. NOTES.md also says that a form with a ruling can be
   ruled on again, but `rule vuosi essive singular --overrule --wrong Vuonna` exits with 1: "neither
   side gives vuonna in the essive singular of vuosi, and it has no ruling". Only another edit of the
   file gets it out of the key.

### For the owner to decide
README.md or NOTES.md names each of these gaps. Each was tried, and can get a student marked wrongly.

1. **Should a run that finds no rulings say so?** After `rule vuosi essive singular --overrule --wrong
   vuotena --right vuonna`, run `sheets vuosi --case essive` from another folder. The key has *vuotena*
   and not *vuonna*, with no warning and the same code as the right key. The same happens in the right
   folder if rulings.json is a link whose target is gone, as on an unplugged drive.
2. **Should replacing a noun change the sheet's code?** Add *kuusi* as type 24 (spruce) and write its
   sheets, then replace it with type 27 (six) and write them again. Both keys say "Sheet QP4YZY", but
   the first answer is *kuusella* in one and *kuudella* in the other. README.md says to mark with the
   newest key that matches.
3. **Should `add` mention the rulings that a replaced noun inherits?** With *kuutten* ruled right for
   *kuusi* (six), replacing it gives the spruce *kuusten / kuusien / kuutten*.
4. **A wrong type that makes the same three forms isn't caught.** *Vapaa* as type 18 gets *vapaahan*.
   The nouns of types 4 and 14, which aren't covered, pass as 1 and 9. So *laatikko* and *mansikka*
   lack *laatikoita* and *mansikoita*, which are what most students would write.
5. **Both sides can lack the same form, even with the right type.** *Vuoka* (10, D) gets only *vuoan*,
   though *vuuan* is correct too, as with *ruoka*. *Arkkitehti* (5, F) gets only *arkkitehtia*, and
   *arkkitehtiä* is refused. *Ikä* (10, D) gets only *iissä*: do you accept *i'issä*? *Pikaruoka*,
   added without its plus, lacks *pikaruuan*. None of these is disputed.
6. **A slip in a form that you supply goes into the key.** `rule talo inessive singular --overrule
   --right talosa` gives *talossa / talosa*.
7. **Should you be told when your entry is passed over?** If the old module has the word, even with
   another type and meaning, `table` and `list` show its entry and don't mention yours.

## 2027-01-06, second review, at 35414aa
Tried on the built program, where the first review didn't look:
- All 11 cases of the 96 nouns, about 70 entries for `add` (mostly beginners' words, with names and
  weekdays), and the reasons in 16 explanations. Again, the Finnish is judged without a dictionary.
- 600 random rulings and removals, with the three pages read back after each and checked against a
  separate model, with and without `--no-rare`. The answers and the codes were always right.
- Rulings files that were merged, had a key twice or misspelled, or were in another encoding. Each was
  read in full, or refused and left as it was.
- Odd paths and links for `--out`, linked pages, closed or full output, a moved program, stray Python
  files and settings, a stalled or killed Python, a word of 20,000 letters, and a rebuild after
  editing the dictionary. Only a killed or starved Python gave a panic, and no sheets were written.

There's no browser on this machine, so nobody has yet seen the pages as they print. There are three
small bugs. The first review's two are still open.

### Bugs
1. **A name loses its capital, so the key's answer is misspelled.**

       add Suomi Suomen Suomea Suomia --type 7 --meaning Finland
       sheets Suomi --case inessive

   The key should have *Mikä Suomessa on parasta?*, or else `add` should refuse a name. With a small
   letter, the word means the language. Both commands exit with 0, and the key has *Mikä suomessa on
   parasta?* The students' table and hint lack the capital too, and *Helsinki* gets *helsingissä*. No
   ruling can mend it: `rule Suomi inessive singular --overrule --right Suomessa` answers "the key has
   suomessa". NOTES.md says that typed words are matched without regard to capitals, but not that
   they're printed without them, and names aren't among README.md's limits.

2. **Pages that are links leave exercises beside another sheet's key.**

       nouns sheets talo --out sheets/week1
       for page in tables key exercises; do ln -s week1/$page.html sheets/; done
       nouns sheets kala

   All three pages in sheets/week1 should be replaced, or none, since NOTES.md rules out exercises
   beside another sheet's key even after a run that's cut short. The run exits with 0 and no warning.
   sheets/week1 then has *talo*'s exercises (Sheet CWGJFV) with *kala*'s tables and key (Sheet CR21F6),
   and *talo*'s key is gone. The codes do show the mismatch.

3. **An explanation calls *perjantai* a word of one syllable.**

       add perjantai perjantain perjantaita perjantaita --type 18 --meaning Friday
       explain perjantai perjantaihin

   The form and the type are right, and the reason should be true of the word, which has three
   syllables and isn't a compound. The step for the singular says "In a word of one syllable, the
   illative ends in -hVn." README.md's own *rautatie* gets that reason too, where it's true only of
   the last part.

### For the owner to decide
1. **What about nouns whose gradation is optional?** This widens the first review's gap 5. *Vihko*
   (notebook) is rightly *vihon* or *vihkon*, *vihossa* or *vihkossa*, and so on. Added as type 1 with
   D it gets only the first of each pair, and without D only the second. So 14 of its 22 answers lack
   a correct form, none is disputed, and mending it takes 14 runs of `rule --overrule`. *Nahka* is alike.
2. **Should a sheet with no exercises replace the last one?** Add *amatööri* (type 5), and run `sheets
   amatööri --case inessive`. Both answers await a ruling, so the folder's pages are replaced by a
   sheet with nothing to fill in. It says "0 exercises", but exits with 0. When no noun can be used,
   the folder is left alone and the exit code is 1.
3. **Do you need `--out` to follow a link inside sheets/?** If sheets/usb is a link to a folder
   elsewhere, `--out sheets/usb` exits with 2, saying "access is denied" and advising a change to
   package.stet. The same link works from outside sheets/. Nothing is lost.
