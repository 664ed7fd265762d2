# Reviews

## 2027-01-06, at e2b6f55
Tried on the built program:
- The tables of all 96 nouns, read in five cases, and about 70 entries for `add`: odd stems, lost
  k's, loanwords, compounds and one-letter words. The Finnish is judged without a dictionary at hand.
- Explanations, rulings with and without `--overrule`, edge values of the options, and `--no-rare`
  on the whole dictionary.
- A rulings file that's empty, cut short, edited, piped in, linked, or in a page's place.
- 60 runs of `add`, `rule` and `sheets` at once, and 300 runs with a kill at a random moment. Nothing
  was lost, and no exercises were left beside another sheet's key.
- 2,000 added nouns with 4,000 rulings. `compare` took about a second.

Nothing wrong was found in the dictionary's forms, and nothing panicked. There are two small bugs.

### Bugs
1. **Ordinary nouns of a covered type can't be added.**

       add päärynä päärynän päärynää päärynöitä --type 11 --meaning pear
       add kerroin kertoimen kerrointa kertoimia --type 33 --gradation K --meaning factor

   Both should be added. The forms and types are right, README.md says that type 11 and gradation in
   type 33 are covered, and none of its limits applies. (NOTES.md lets an entry fail "the checks that
   the old module's get", but gives a limit on stems only for type 18.) Both exit with 1, saying "a
   stem of type 11 has to end in one of: a" and "the stem has no rt for gradation K". The first
   invites a wrong type: *päärynä* passes as 12, and then lacks *päärynien* and *päärynissä*, with no
   warning. *Oboe* (3), *uros : uroon* (41) and *ori* (48) are refused for their stems too.

2. **A ruling that was edited by hand to have a capital misses its form, and can't be changed.**
   Put this in rulings.json, and run `sheets vuosi --case essive`:

       {"rulings": [
         {"noun": "vuosi", "slot": {"case": "essive", "number": "singular"}, "form": "Vuonna", "verdict": "right"},
         {"noun": "vuosi", "slot": {"case": "essive", "number": "singular"}, "form": "Vuotena", "verdict": "wrong"}]}

   The key should have just *vuonna*, or else the file should be refused. NOTES.md says that capitals
   don't matter in typed words, and that a form that's ruled wrong is never in the key. The key has
   *vuotena / Vuonna*, and the exit code is 0. NOTES.md also says that a form with a ruling can be
   ruled on again, but `rule vuosi essive singular --overrule --wrong Vuonna` exits with 1: "neither
   side gives vuonna in the essive singular of vuosi, and it has no ruling". Only another edit of the
   file gets it out of the key.

### For the owner to decide
README.md or NOTES.md names each of these gaps. Each was tried, and can get a student marked wrongly.

1. **Should a run that finds no rulings say so?** After `rule vuosi essive singular --overrule --wrong
   vuotena --right vuonna`, run `sheets vuosi --case essive` from another folder. The key has *vuotena*
   and not *vuonna*, with no warning and the same code as the right key. The same happens in the right
   folder if rulings.json is a link whose target is gone, as on an unplugged drive.
2. **Should replacing a noun change the sheet's code?** Add *kuusi* as type 24 (spruce) and write its
   sheets, then replace it with type 27 (six) and write them again. Both keys say "Sheet QP4YZY", but
   the first answer is *kuusella* in one and *kuudella* in the other. README.md says to mark with the
   newest key that matches.
3. **Should `add` mention the rulings that a replaced noun inherits?** With *kuutten* ruled right for
   *kuusi* (six), replacing it gives the spruce *kuusten / kuusien / kuutten*.
4. **A wrong type that makes the same three forms isn't caught.** *Vapaa* as type 18 gets *vapaahan*.
   The nouns of types 4 and 14, which aren't covered, pass as 1 and 9. So *laatikko* and *mansikka*
   lack *laatikoita* and *mansikoita*, which are what most students would write.
5. **Both sides can lack the same form, even with the right type.** *Vuoka* (10, D) gets only *vuoan*,
   though *vuuan* is correct too, as with *ruoka*. *Arkkitehti* (5, F) gets only *arkkitehtia*, and
   *arkkitehtiä* is refused. *Ikä* (10, D) gets only *iissä*: do you accept *i'issä*? *Pikaruoka*,
   added without its plus, lacks *pikaruuan*. None of these is disputed.
6. **A slip in a form that you supply goes into the key.** `rule talo inessive singular --overrule
   --right talosa` gives *talossa / talosa*.
7. **Should you be told when your entry is passed over?** If the old module has the word, even with
   another type and meaning, `table` and `list` show its entry and don't mention yours.
