// The commands, entries and tables that several files of scenes use.
import json
import server/scenarios { write_file }
import ../fakes { added_noun }
import ../teacher_file { SavedFile }

pub const rule_on_meri = "rule meri partitive singular --right merta --wrong mertä"
pub const supply_vuonna = "rule vuosi essive singular --overrule --right Vuonna"
pub const strike_kauppain = "rule kauppa genitive plural --overrule --wrong kauppain†"
pub const strike_hampaisiin = "rule hammas illative plural --overrule --wrong hampaisiin"

pub const add_town =
  "add kaupunki kaupungin kaupunkia kaupunkeja --type 5 --gradation G --meaning town"

pub const add_railway = "add rauta+tie rautatien rautatietä rautateitä --type 19 --meaning railway"
pub const add_ocean = "add valta+meri valtameren valtamerta valtameriä --type 24 --meaning ocean"

pub const add_factory =
  "add Tehdas tehtaan tehdasta tehtaita --type 41 --gradation f --meaning factory"

pub const add_month = "add kuu+kausi kuukauden kuukautta kuukausia --type 27 --meaning month"

pub const no_rulings = `{"rulings": []}`

pub const ocean = "valta+meri valtameren valtamerta valtameriä 24"
pub const town = "kaupunki kaupungin kaupunkia kaupunkeja 5 G"
pub const town_row = "kaupunki a meaning type 5, like risti, with gradation G, added by you"

pub const shop_table = """
  kauppa (shop)
               singular  plural
  nominative   kauppa    kaupat
  genitive     kaupan    kauppojen / kauppain†
  partitive    kauppaa   kauppoja
  inessive     kaupassa  kaupoissa
  elative      kaupasta  kaupoista
  illative     kauppaan  kauppoihin
  adessive     kaupalla  kaupoilla
  ablative     kaupalta  kaupoilta
  allative     kaupalle  kaupoille
  essive       kauppana  kauppoina
  translative  kaupaksi  kaupoiksi
  † correct, but rare

  """

// Each line is for `added_noun`.
pub fn write_nouns(lines: [Text]) {
  saved = SavedFile { rulings: [], nouns: lines.map(line => added_noun(line)) }
  write_file("rulings.json", json.encode(saved))
}
