// How Finnish nouns are inflected. notation.stet describes the notation.
//
// The input is a vowel stem, its type, a number and a case, between two word edges. A letter tag
// marks the consonants that alternate. So this is the input for kaupan:
//
//     #kau<B>ppa<kala><singular><genitive>#
//
// The rewrites apply from top to bottom, so an ending's special cases come before its usual form.

symbols abcdefghijklmnopqrstuvwxyzåäö ' #
symbols <valo> <palvelu> <valtio> <risti> <paperi> <ovi> <kala> <koira> <omena> <kulkija>
symbols <maa> <suo> <uni> <pieni> <käsi> <kytkin> <nainen> <vastaus> <vieras> <hame>
symbols <A> <B> <C> <D> <E> <F> <G> <H> <I> <J> <K> <L> <M>
symbols <singular> <plural> <nominative> <genitive> <partitive> <inessive> <elative> <illative>
symbols <adessive> <ablative> <allative> <essive> <translative>

// Sounds that a later rule decides: A is a or ä, V repeats a vowel, X is a silent consonant, and
// ° is where a k was lost.
symbols A V X °

let vowel = [aeiouyäö]
let consonant = [bcdfghjklmnpqrstvwxz X]
let one syllable = [<maa> <suo>]
let long stem = [<vieras> <hame>]
let e stem = [<ovi> <uni> <pieni> <käsi>]
let has short stem = [<uni> <pieni> <käsi> <kytkin> <nainen> <vastaus> {long stem}]
let plain stem = [<valo> <palvelu> <valtio> <risti> <paperi> <kala> <koira> <omena> <kulkija>]
let type = [{plain stem} {one syllable} {e stem} {has short stem}]
let gradation = [<A> <B> <C> <D> <E> <F> <G> <H> <I> <J> <K> <L> <M>]


stage endings

rule The nominative singular has no ending.
  <singular><nominative> -> 0
rule The genitive singular ends in -n.
  <singular><genitive> -> n
rule After two vowels or a consonant, the partitive ends in -tA.
  <singular><partitive> -> tA / [<valtio> {one syllable} {has short stem}] _
rule After one vowel, the partitive ends in -A.
  <singular><partitive> -> A
rule In a word of one syllable, the illative ends in -hVn.
  <singular><illative> -> hVn / {one syllable} _
rule After a long vowel, the illative ends in -seen.
  <singular><illative> -> seen / {long stem} _
rule The illative ends in -Vn.
  <singular><illative> -> Vn

rule The singular has no marker.
  <singular> -> 0
rule The inessive ends in -ssA.
  <inessive> -> ssA
rule The elative ends in -stA.
  <elative> -> stA
rule The adessive ends in -llA.
  <adessive> -> llA
rule The ablative ends in -ltA.
  <ablative> -> ltA
rule The allative ends in -lle.
  <allative> -> lle
rule The essive ends in -nA.
  <essive> -> nA
rule The translative ends in -ksi.
  <translative> -> ksi

rule With no ending, the stem's e becomes i.
  e -> i / _ {e stem} #
rule With no ending, -se becomes -nen.
  se -> nen / _ <nainen> #
rule The stem loses its e before -tA and -ten.
  e -> 0 / _ [<uni> <pieni> <käsi> <nainen>] t [Ae]
rule The short stem, in -n, is used alone and before -tA and -ten.
  me -> n / _ <kytkin> #
  me -> n / _ <kytkin> t [Ae]
rule The short stem, in -s, is used alone and before -tA and -ten.
  kse -> s / _ <vastaus> #
  kse -> s / _ <vastaus> t [Ae]
  {vowel} -> s / _ <vieras> #
  {vowel} -> s / _ <vieras> t [Ae]
rule The short stem ends in a silent consonant, X. It's used alone and before -tA.
  e -> X / _ <hame> #
  e -> X / _ <hame> tA


stage consonant gradation

// A short vowel, and then a consonant that ends its syllable. That consonant may be the stem's.
let closed = {vowel} {type}? {consonant} {type}? [{consonant} #]

rule In words like käsi, t becomes s before i.
  <F>t -> s / _ i <käsi>
rule The syllable is closed, so kk weakens to k.
  <A>kk -> k / _ {closed}
rule The syllable is closed, so pp weakens to p.
  <B>pp -> p / _ {closed}
rule The syllable is closed, so tt weakens to t.
  <C>tt -> t / _ {closed}
rule The syllable is closed, so the ik of aika and poika weakens to j.
  i<D>k -> j / #a _ {closed}
  i<D>k -> j / #po _ {closed}
rule The syllable is closed, so k is lost. ° marks its place.
  <D>k -> ° / _ {closed}
rule The weak stem of ruoka may be ruoa- or ruua-.
  o -> o | u / #ru _ °a
rule The syllable is closed, so p weakens to v.
  <E>p -> v / _ {closed}
rule The syllable is closed, so t weakens to d.
  <F>t -> d / _ {closed}
rule The syllable is closed, so nk weakens to ng.
  <G>nk -> ng / _ {closed}
rule The syllable is closed, so mp weakens to mm.
  <H>mp -> mm / _ {closed}
rule The syllable is closed, so lt weakens to ll.
  <I>lt -> ll / _ {closed}
rule The syllable is closed, so nt weakens to nn.
  <J>nt -> nn / _ {closed}
rule The syllable is closed, so rt weakens to rr.
  <K>rt -> rr / _ {closed}
rule The syllable is closed, so k weakens to j.
  <L>k -> j / _ {closed}
rule The syllable is closed, so k weakens to v.
  <M>k -> v / _ {closed}
rule Otherwise the strong grade stays.
  {gradation} -> 0


stage vowel harmony

rule Meri and veri take a in the partitive singular, though they have no back vowel.
  A -> a / # [mv] er {type} t _
rule After a back vowel (a, o or u), A is a.
  A -> a / [aou] [^äöy]* _
rule Where no back vowel calls for a, A is ä.
  A -> ä
rule V repeats the stem's last vowel.
  V -> a / a {type} h? _
  V -> e / e {type} h? _
  V -> i / i {type} h? _
  V -> o / o {type} h? _
  V -> u / u {type} h? _
  V -> y / y {type} h? _
  V -> ä / ä {type} h? _
  V -> ö / ö {type} h? _


stage spelling

rule The silent consonant doubles a t that follows it.
  X -> t / _ {type} t
rule The silent consonant isn't written.
  X -> 0
rule The ending joins the stem.
  {type} -> 0
rule An apostrophe parts two of the same vowel, where a third vowel is beside them.
  ° -> ' / {vowel} a _ a
  ° -> ' / {vowel} i _ i
  ° -> ' / {vowel} o _ o
  ° -> ' / {vowel} u _ u
  ° -> ' / o _ oi
rule The lost k leaves no mark.
  ° -> 0
