accept accuse ache achieve act adapt add address adjust admire adopt adore advance advise affect
afford age agree aid ail aim air alarm alert allow alter amaze amble amp amuse anchor anger announce
annoy answer appeal appear applaud apply approach approve arc argue arrange arrest arrive ask assist
assume atone attach attack attempt attend attract avoid await award babble back bait bake balance
bale bang bank bare bark base bash bask bathe battle beam beep behave believe belong blame blast
blaze blend bless blink block bloom blossom blush board boast boil bolt bomb bond boo book boom
boost bore borrow bother bottle bounce bow bowl box brace braid brake breathe brew bribe browse
bruise brush bubble buckle bump burn burp bury butter button buzz call calm camp cancel capture care
carry carve cash cause cease celebrate chain challenge change chant charge charm chase chatter cheat
check cheer chew chill chime chirp choke chuckle circle cite claim clash clasp claw clean clear
click climb clink close coil collapse collect color colour comb combine comfort command comment
compare compete complain complete concern confess confirm confuse connect consider contain continue
convince coo cook cool cope copy correct cough count cover crack crash crave crawl creak crease
create croak cross crouch crowd crown cruise crumble crunch crush cry cuddle cure curl curse curve
cycle damage dance dangle dare dash date daze dazzle debate decay decide declare decorate deem
defeat defend define delay delete delight deliver demand deny depart depend describe desert deserve
design desire destroy develop dial dice die dine direct disagree disappear discover discuss disguise
dislike display disturb divide dock dodge doodle doubt doze draft drain drape dread dream dress
drift drill drone drool drown dry duck dump dust dye earn ease ebb edit elect elope embrace emerge
employ empty end endure engage enjoy enter envy erase erode err escape etch examine exchange excite
excuse exercise exist exit expand expect explain explode explore express extend face fade fail faint
fake fancy farm fasten favor fear feast fetch figure file fill film filter finish fire fish fix fizz
flash flick flicker flirt float flood flow flush flutter foam focus foil fold follow fool force
forge form found frame free frighten frown fry fumble fund fuss gain gallop gamble gape gasp gather
gaze giggle glance glare glaze gleam glide glitter glow glue gnaw gobble gossip grace grant grasp
grate graze grease greet grill groan growl grumble grunt guard guess guide gulp hail halo halt
hammer hand handle happen harm harvest hatch hate haul haunt head heal heap heat heave heed help
hike hint hire hiss hoard hoe hoist honk honor hook hoot hope hover howl huddle hunt hurl hurry hush
ice ignore imagine impress improve include increase inform inherit injure insist inspect inspire
install insult intend interest interrupt introduce invent invest invite irk iron itch jingle join
joke jolt judge juggle jumble jump kick kill kiss knead knock label lack land lash last laugh launch
leak lean leap learn lease lecture lick lie lift light like limit limp line linger link list listen
live load loan locate lock lodge long look loom loop loot love lower lump lure lurk mail manage
march mark marry mash match matter measure melt mend mention meow merge mess milk mime mind mine
mingle miss mix moan mock moo mount mourn move mow mumble munch murder murmur muse mute mutter nail
name need nest nibble note notice nudge obey object observe obtain offend offer ooze open oppose opt
orbit order owe own pace pack paddle paint pant pardon park pass paste pause pave peck peek peel
peep peer pelt perch perform persuade phone pick pierce pile pinch pitch pity place plant play plead
please pluck plunge ply poach point poke polish ponder pore pose post pounce pound pour pout
practice praise pray preach predict prepare present press pretend prevent prick print produce
promise propose protect protest prove provide prowl prune pry publish puff pull pump punch punish
purr push puzzle quack question queue quote race rage raid rain raise rake rally ramble rank rant
rate rattle rave reach react realize reap rear recall receive recite reckon record recover reduce
reel reflect refuse reign rein reject relate relax release rely remain remark remember remind remove
renew rent repair repeat replace reply report request require rescue reserve resign resist respect
respond rest restore retire return reveal reverse review reward rhyme rinse ripen ripple risk roam
roar roast rock roll row ruin rule rumble rush rust rustle sail salute save scare scatter scold
scoop score scowl scrape scratch scream screw scribble seal search seat seem seize select sense
separate serve settle sew shade shame shape share shatter shave shelter shift shimmer shiver shock
shout shove show shriek shuffle sift sigh sign signal silo silt simmer sizzle skate sketch ski slice
slurp smash smear smell smile smirk smoke snare snatch sneak sneer sneeze sniff snooze snore snort
snow soak soar solve soothe sort sound spare spark sparkle spell spill splash spoil spray sprinkle
sprint spy squash squeak squeal squeeze squint stack stain stalk stall stamp stare start startle
starve state stay steam steer stint stitch stock stomp stoop store stow strain strand stray stress
stretch stroke stroll struggle study stuff stumble succeed suck sue suffer suggest suit sulk supply
support suppose surf surprise surround survive suspect swallow swarm sway sweat swell swipe swirl
switch swoop tack tackle talk tame tangle tape taste tease tee tempt tend test text thank thaw
thread thrill thrive thump thunder tick tickle tidy tie tier tilt time tingle tint tire toast toil
toss tote touch tour tow trace track trade trail train travel treat tremble trick trouble trust try
tuck tumble tune turn tweet twinkle twirl twist type unfold unite unload unlock unpack untie update
urge use vanish vary veer vex vie view visit vote vow wade wail wait walk waltz wander wane want
warm warn wash waste watch water wave wax weigh welcome whine whirl whisk whisper whistle wield
wiggle wilt wince wink wipe wish wobble wonder woo work worry wound wreck wrestle yank yawn yearn
yell yelp yield zoom
