import crc

test "regular words come in all their forms" {
  forms = "cat cats parties keys boxes stomachs baked baking carried played tying agreeing dyeing"
  for word in "{forms} hopped hopping happier nicest longer went mice".words() {
    expect built_in.has(word)
  }
}

test "misspelled forms aren't words" {
  wrong = "partys keies boxs bakeing carryed tieing grabed happyer goed mouses"
  for word in "{wrong} hoing emited vieing plyed stys lices arider".words() {
    expect not built_in.has(word)
  }
}

test "there are thousands of words, each of 3 to 15 small letters" {
  expect built_in.size > 8000
  for word in built_in {
    expect 3 <= word.size <= 15 and word.bytes.all(char => char is 'a'..='z')
  }
}

// Spelled by hand, so that a word in the wrong list, or a slip in the rules for endings, shows up.
const short_words = """
  ado ados aft aide aides ail ails ailed ailing airy airier airiest alto altos amp amps amped amping
  arc arcs arced arcing arid ark arks atone atones atoned atoning aura auras avid bale bales baled
  baling bard bards boa boas bout bouts brim brims brimmed brimming clad clod clods cog cogs colt
  colts con cons conned conning coo coos cooed cooing crag crags deem deems deemed deeming deft
  defter deftest din dins dinned dinning dub dubs dubbed dubbing dud duds ebb ebbs ebbed ebbing
  elite elites emit emits emitted emitting erode erodes eroded eroding err errs erred erring etch
  etches etched etching fad fads fir firs flu flus gait gaits gape gapes gaped gaping gel gels
  gelled gelling glen glens halo halos haloes haloed haloing heed heeds heeded heeding hilt hilts
  hind hinds hoe hoes hoed hoeing hoist hoists hoisted hoisting inert ion ions irate ire ires irk
  irks irked irking kiln kilns lax laxer laxest lice liner liners lint lints lob lobs lobbed lobbing
  loot loots looted looting lore lores lute lutes mar mars marred marring mite mites nape napes nib
  nibs node nodes oaf oafs onset onsets opt opts opted opting pact pacts pelt pelts pelted pelting
  pew pews ply plies plied plying pore pores pored poring pro pros pug pugs rein reins reined
  reining resin resins rite rites roe roes ruse ruses rut ruts rutted rutting shin shins shinned
  shinning silo silos siloed siloing silt silts silted silting slat slats slatted snare snares
  snared snaring sod sods sodded sodding soot soots soy soys steed steeds stint stints stinted
  stinting stow stows stowed stowing sty sties sue sues sued suing tact tacts tee tees teed teeing
  tier tiers tiered tiering tome tomes tot tots totted totting tote totes toted toting trait traits
  veer veers veered veering vex vexes vexed vexing vial vials vie vies vied vying wad wads wadded
  wadding wane wanes waned waning wield wields wielded wielding wok woks
  """

test "short everyday words are built in, with each of their forms" {
  expect short_words.words().list().filter(word => not built_in.has(word)).is_empty()
}

// Links that have been sent rely on these lists, so add words to the end of later.txt and no other.
test "the words that the first links were made with are still just the same" {
  first = built_in.keys().filter(word => not later_words.has(word)).sorted()
  expect (first.size, crc.crc32(0, first.join(" "))) == (9949, 3747056789)
}

test "the greetings, which the next links were made with, are still just the same" {
  expect crc.crc32(0, later_words[..32].join(" ")) == 742439769
}

const greetings = """
  monday tuesday wednesday thursday friday saturday sunday january february march april may june july
  august september october november december anniversary bridesmaid christmas congrats
  congratulations diwali easter eid graduation halloween hanukkah pregnant retirement sweetheart
  valentine
  """

test "the words that greetings need are built in" {
  expect greetings.words().list().filter(word => not built_in.has(word)).is_empty()
}
