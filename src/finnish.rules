// How Finnish nouns are inflected. notation.stet describes the notation.
//
// The input is a vowel stem, its type, a number and a case, between two word edges. A letter tag
// marks the consonants that alternate. So this is the input for kaupan:
//
//     #kau<B>ppa<kala><singular><genitive>#
//
// The rewrites apply from top to bottom, so an ending's special cases come before its usual form.

symbols abcdefghijklmnopqrstuvwxyzåäö ' #
symbols <valo> <palvelu> <valtio> <risti> <paperi> <ovi> <kala> <koira> <omena> <kulkija>
symbols <maa> <suo> <uni> <pieni> <käsi> <kytkin> <nainen> <vastaus> <vieras> <hame>
symbols <A> <B> <C> <D> <E> <F> <G> <H> <I> <J> <K> <L> <M>
symbols <singular> <plural> <nominative> <genitive> <partitive> <inessive> <elative> <illative>
symbols <adessive> <ablative> <allative> <essive> <translative>

// Sounds that a later rule decides: A is a or ä, V repeats a vowel, I is the plural's i or j, H is
// h or nothing, X is a silent consonant, and ° is where a k was lost.
symbols A V I H X °

// This ends a form that's correct but rare.
symbols †

let vowel = [aeiouyäö]
let consonant = [bcdfghjklmnpqrstvwxz X]
let maa or suo = [<maa> <suo>]
let long stem = [<vieras> <hame>]
let e stem = [<ovi> <uni> <pieni> <käsi>]
let has short stem = [<uni> <pieni> <käsi> <kytkin> <nainen> <vastaus> {long stem}]
let plain stem = [<valo> <palvelu> <valtio> <risti> <paperi> <kala> <koira> <omena> <kulkija>]
let type = [{plain stem} {maa or suo} {e stem} {has short stem}]
let gradation = [<A> <B> <C> <D> <E> <F> <G> <H> <I> <J> <K> <L> <M>]


stage endings

rule The nominative singular has no ending.
  <singular><nominative> -> 0
rule The genitive singular ends in -n.
  <singular><genitive> -> n
rule After two vowels or a consonant, the partitive ends in -tA.
  <singular><partitive> -> tA / [<valtio> {maa or suo} {has short stem}] _
rule In this type, the partitive takes -A even after two vowels.
  <singular><partitive> -> A / {vowel} {vowel} {type} _
rule After one vowel, the partitive ends in -A.
  <singular><partitive> -> A
rule In this type, the illative ends in -hVn.
  <singular><illative> -> hVn / {maa or suo} _
rule After a long vowel, the illative ends in -seen.
  <singular><illative> -> seen / {long stem} _
rule The illative ends in -Vn.
  <singular><illative> -> Vn

rule The nominative plural ends in -t.
  <plural><nominative> -> t
rule In this type, the genitive plural ends in -Ien.
  <plural><genitive> -> Ien / [<valo> <risti> <ovi>] _
rule In this type, the genitive plural ends in -Iden or -Itten.
  <plural><genitive> -> Iden | Itten / [<valtio> {maa or suo} <hame>] _
rule In this type, the genitive plural ends in -Ien, -Iden or -Itten.
  <plural><genitive> -> Ien | Iden | Itten / [<palvelu> <paperi>] _
rule In this type, the genitive plural ends in -Ien, or rarely (†) in -in.
  <plural><genitive> -> Ien | in† / [<kala> <koira>] _
rule In this type, the genitive plural ends in -Ien, -Iden or -Itten, or rarely (†) in -in.
  <plural><genitive> -> Ien | Iden | Itten | in† / <omena> _
rule In this type, the genitive plural ends in -Iden or -Itten, or rarely (†) in -in.
  <plural><genitive> -> Iden | Itten | in† / <kulkija> _
rule In this type, the genitive plural ends in -ten or -Ien.
  <plural><genitive> -> ten | Ien / [<uni> <pieni> <kytkin> <nainen> <vastaus>] _
rule In this type, the genitive plural ends in -Ien, or rarely (†) in -ten.
  <plural><genitive> -> Ien | ten† / <käsi> _
rule In this type, the genitive plural ends in -Iden or -Itten, or rarely (†) in -ten.
  <plural><genitive> -> Iden | Itten | ten† / <vieras> _
rule In this type, the partitive plural ends in -ItA.
  <plural><partitive> -> ItA / [<valtio> <kulkija> {maa or suo} {long stem}] _
rule In this type, the partitive plural ends in -IA or -ItA.
  <plural><partitive> -> IA | ItA / [<palvelu> <paperi> <omena>] _
rule In this type, the partitive plural ends in -IA.
  <plural><partitive> -> IA
rule After a long vowel, the illative plural ends in -Isiin or -IHin.
  <plural><illative> -> Isiin | IHin / <hame> _
rule After a long vowel, the illative plural ends in -Isiin, or rarely (†) in -IHin.
  <plural><illative> -> Isiin | IHin† / <vieras> _
rule The illative plural ends in -IHin.
  <plural><illative> -> IHin

rule The plural is marked by I.
  <plural> -> I
rule The singular has no marker.
  <singular> -> 0
rule The inessive ends in -ssA.
  <inessive> -> ssA
rule The elative ends in -stA.
  <elative> -> stA
rule The adessive ends in -llA.
  <adessive> -> llA
rule The ablative ends in -ltA.
  <ablative> -> ltA
rule The allative ends in -lle.
  <allative> -> lle
rule The essive ends in -nA.
  <essive> -> nA
rule The translative ends in -ksi.
  <translative> -> ksi

rule With no ending, the stem's e becomes i.
  e -> i / _ {e stem} #
rule With no ending, -se becomes -nen.
  se -> nen / _ <nainen> #
rule The stem loses its e before -tA and -ten.
  e -> 0 / _ [<uni> <pieni> <käsi> <nainen>] t [Ae]
rule The short stem, in -n, is used alone and before -tA and -ten.
  me -> n / _ <kytkin> #
  me -> n / _ <kytkin> t [Ae]
rule The short stem, in -s, is used alone and before -tA and -ten.
  kse -> s / _ <vastaus> #
  kse -> s / _ <vastaus> t [Ae]
  {vowel} -> s / _ <vieras> #
  {vowel} -> s / _ <vieras> t [Ae]
rule The short stem ends in a silent consonant, X. It's used alone and before -tA.
  {vowel} -> X / _ <hame> #
  {vowel} -> X / _ <hame> tA


stage consonant gradation

// A short vowel, and then a consonant that ends its syllable. That consonant may be the stem's,
// and may then follow a diphthong, as in kerroin.
let closed = {vowel} [i {type}]? I? {consonant} {type}? [{consonant} #]

rule In words like käsi, t becomes s where an i will follow it.
  <F>t -> s / _ i <käsi>
  <F>t -> s / _ e <käsi> I
rule The syllable is closed, so kk weakens to k.
  <A>kk -> k / _ {closed}
rule The syllable is closed, so pp weakens to p.
  <B>pp -> p / _ {closed}
rule The syllable is closed, so tt weakens to t.
  <C>tt -> t / _ {closed}
rule The syllable is closed, so the ik of aika and poika weakens to j.
  i<D>k -> j / #a _ {closed}
  i<D>k -> j / #po _ {closed}
rule The syllable is closed, so k is lost. ° marks its place.
  <D>k -> ° / _ {closed}
rule The weak stem of ruoka may be ruoa- or ruua-.
  o -> o | u / #ru _ °a
rule The syllable is closed, so p weakens to v.
  <E>p -> v / _ {closed}
rule The syllable is closed, so t weakens to d.
  <F>t -> d / _ {closed}
rule The syllable is closed, so nk weakens to ng.
  <G>nk -> ng / _ {closed}
rule The syllable is closed, so mp weakens to mm.
  <H>mp -> mm / _ {closed}
rule The syllable is closed, so lt weakens to ll.
  <I>lt -> ll / _ {closed}
rule The syllable is closed, so nt weakens to nn.
  <J>nt -> nn / _ {closed}
rule The syllable is closed, so rt weakens to rr.
  <K>rt -> rr / _ {closed}
rule The syllable is closed, so k weakens to j.
  <L>k -> j / _ {closed}
rule The syllable is closed, so k weakens to v.
  <M>k -> v / _ {closed}
rule Otherwise the strong grade stays.
  {gradation} -> 0


stage plural stems

rule The stem's i is lost before -Ien.
  i -> 0 / _ [<risti> <paperi>] Ien
rule The stem's i becomes e before the plural I.
  i -> e / _ [<risti> <paperi>] I
rule The stem's e is lost before the plural I.
  e -> 0 / _ [{e stem} <kytkin> <nainen> <vastaus>] I
rule In this type, a becomes o (and ä becomes ö) before the plural I.
  a -> o / _ [<kala> <kulkija>] I
  ä -> ö / _ <kulkija> I
rule In this type, a or ä is lost before the plural I.
  [aä] -> 0 / _ <koira> I
rule In this type, a becomes o before -Iden, -Itten and -ItA.
  a -> o / _ <omena> I [dt]
rule In this type, a is either lost or becomes o before the plural I.
  a -> 0 | o / _ <omena> I
rule In this type, -ojen and -oja are rare (†).
  # -> †# / o <omena> I [Ae] n? _
rule In this type, ä becomes ö before -Iden, -Itten and -ItA.
  ä -> ö / _ <omena> I [dt]
rule In this type, ä is either lost or becomes ö before the plural I.
  ä -> 0 | ö / _ <omena> I
rule In this type, -öjen and -öjä are rare (†).
  # -> †# / ö <omena> I [Ae] n? _
rule A long vowel is shortened before the plural I.
  [aeouyäö] -> 0 / _ [<maa> {long stem}] I
  i -> 0 / i _ [<maa> {long stem}] I
rule A diphthong loses its i before the plural I.
  i -> 0 / [aeouyäö] _ <maa> I
rule The first vowel of ie, uo or yö is lost before the plural I.
  [iuy] -> 0 / _ {vowel} <suo> I
rule After two vowels, H is h.
  H -> h / {vowel} {type} I _
rule After one vowel, H is left out.
  H -> 0
rule Between vowels, the plural I is j.
  I -> j / {vowel} {type} _ [{vowel} A]
rule The plural I is i.
  I -> i


stage vowel harmony

rule Meri and veri take a in the partitive singular, though they have no back vowel.
  A -> a / # [mv] er {type} t _
rule After a back vowel (a, o or u), A is a.
  A -> a / [aou] [^äöy]* _
rule Where no back vowel calls for a, A is ä.
  A -> ä
rule V repeats the stem's last vowel.
  V -> a / a {type} h? _
  V -> e / e {type} h? _
  V -> i / i {type} h? _
  V -> o / o {type} h? _
  V -> u / u {type} h? _
  V -> y / y {type} h? _
  V -> ä / ä {type} h? _
  V -> ö / ö {type} h? _


stage spelling

rule The silent consonant doubles a t that follows it.
  X -> t / _ {type} t
rule The silent consonant isn't written.
  X -> 0
rule The ending joins the stem.
  {type} -> 0
rule An apostrophe parts two of the same vowel, where a third vowel is beside them.
  ° -> ' / {vowel} a _ a
  ° -> ' / {vowel} i _ i
  ° -> ' / {vowel} o _ o
  ° -> ' / {vowel} u _ u
  ° -> ' / o _ oi
rule The lost k leaves no mark.
  ° -> 0
