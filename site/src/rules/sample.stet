// An invented language, made so that every choice moves some word. It is no community's own.
import ./adding { add_lines }
import ./convention { Convention }
import ./dictionary { Dictionary }
import ./lines { parse_lines }

const letters = "a ch e h i ɨ k m n ñ ng o p r s sh t ts u w y"

const words = """
  tsãngài = to paddle upstream
  tsãngá'i = kingfisher
  a'i = palm fibre
  ai = ouch!
  akari = armoured catfish
  a'u = sloth
  chɨri = cricket
  hẽta = to smell
  heti = sweet potato
  iwa = fruit
  Ɨa = the Honey River
  ɨa = honey
  kafé = coffee
  máru = fish trap
  marú = evening
  mãru = grandmother
  nuka = clay
  ñami = night
  ngawa = canoe
  pat|sa = footpath
  patsi = pepper
  patu = duck
  pêru = firefly
  shapi = comb
  suri = palm grub
  tuki = toucan
  wasi = house
  wasi yura = house post
  wasima = neighbour
  yura = tree trunk
  """

pub fn sample() -> Dictionary {
  claim result.is_numbered()

  var dictionary =
    Dictionary(Convention { letters: letters.words().list().map(letter => Text(letter)) })
  add_lines(edit dictionary, parse_lines(words))
  dictionary
}

pub fn has_sample_words(dictionary: Dictionary) -> Bool {
  dictionary.entries.map(entry => entry.spelling)
    == parse_lines(words).map(line => line.word.spelling)
}
