ability accent accident account ace acid acorn acre action actor actress ado adult advantage
adventure affair afternoon agency agent aide airport aisle album ale alien alley ally almond altar
alto amount ancestor angel angle animal ankle ant antique antler apartment ape apology appetite
apple apricot apron arch area arena argument ark arm armchair army arrival arrow art article artist
ash athlete atlas atom attic attitude auction audience aunt aura author autumn avenue avocado axe
baby bachelor badge badger bagel baker bakery balcony ball ballad ballet balloon ballroom banana
band bandit banjo banner banquet bar barber bard bargain barge barn baron barrel basement basin
basket bass batch bath bathroom baton battery bay beach bead beak bean beard beast beauty beaver bed
bedroom bee beech beer beet beetle beginning belief bell belly belt bench berry bib bicycle bike
bill bin birch bird birth birthday biscuit bishop bit blade blanket blazer blister blob blog blouse
boa boar boat body bog bone bonfire bonnet bonus boot booth border boss bottom bough boulder bouquet
bout boy bracelet brain branch brand brandy bread breakfast breath breeze brick bride bridge brook
broom broth brother brow brownie brunch buck bucket bud buddy budget buffet bulb bull bullet bun
bunch bundle bunk bunny burden burger burglar bus bush business butcher butler butterfly buyer cab
cabbage cabin cabinet cable cactus cafe cage cake calendar camel camera campus canal canary candle
candy cane cannon canoe canvas canyon cape capital captain car caravan card cardigan career carol
carpet carrot cart carton cartoon case casino castle cat cave ceiling cell cellar cello cent center
centre century cereal chair champion chance channel chap chapel chapter character charity chart
cheek cheese chef cherry chest chick chicken chief childhood chimney chin chocolate choice choir
chord chore chorus chum chunk church cider cigar cinema circus citizen city clam clan class classic
clerk client cliff climate clinic cloak clock clod closet cloth cloud clove clover clown club clue
coach coal coast coaster coat cob cobweb cocktail coconut code coffee coffin cog coin cola collar
college colony colt column comedy comet comic comma company compass computer concert cone contest
cookie cop cord cork corner corridor costume cot cottage couch council counter country county couple
coupon course court cousin cove cow coward cowboy crab cracker cradle craft crag crane crate crater
crayon cream creature credit creek crest crew crib cricket crime critic crook crop crow crumb crust
crystal cub cube cucumber cue cuff culture cup cupboard cupcake curb curry curtain cushion custom
customer dad daisy dale dam dame dancer danger dart daughter dawn day deadline dean debt decade
decision deck deed degree demon den dent dentist depth desk dessert detail detective device devil
diamond diary diet dime diner dinner dinosaur direction disaster disc disco disease dish disk
distance ditch diver doctor doe dog doll dollar dolphin dome donkey door doorbell doormat doorway
dose dove dozen dragon drama drawer drawing driver drug dud dude duet duke dumpling dune dungeon
duty eagle ear earl earring easel edge editor eel effect effort egg ego elbow election element
elephant elevator elite elk elm email ember emotion empire emu ending enemy engine entrance entry
envelope episode era errand error essay estate eve evening event ewe exam example expert eye eyebrow
fable fabric fact factory fad failure fairy family fare farmer fashion fate father fault favorite
feat feather fee feeling fellow female fence fern ferret ferry festival fever fiddle field fig fin
finger fir firework flag flake flame flask flavor flaw flea fleet flight flock floor flower flu
flute foal foe folder folk font food football forehead forest fork fort fortune fossil fountain fox
freezer fridge friend frog front frost fruit fuel funeral fur fuse future gadget gait gala gale
gallery gallon game gang gap garage garden gardener gas gate gear gem gene genius gent germ ghost
giant gift gig gin giraffe girl glass glen globe glove gnat gnome goal goat goblin god gong gown
grade grain gram grandma grandpa granny grape graph grave grid grocer groom ground group grove guest
guitar gulf gull gum gun gust gut gutter guy gym habit hair haircut hall hallway ham hammock hamster
handful harbor hare harp hat hawk headache heart hearth heater heaven hedge hedgehog heel height
heir helmet hen herb herd heron highway hill hilt hind hinge hip history hive hobby hog hole holiday
home honey hood hoop horizon horn horror horse hose hospital host hostess hotel hound hour house hub
hue human husband hut hymn icicle icon idea idiot idol image imp inch infant injury ink inn insect
instant ion ire island isle issue item jacket jail jar jaw jay jeep jelly jet jewel jig jigsaw job
joint journal journey joy jug juice jumper jungle jury keg kettle key kidney kiln king kingdom kit
kitchen kite kitten knee knight knob lab lace lad ladder ladle lady lair lake lamb lamp landlord
lane language lantern lap laptop lark latch law lawn lawyer layer leader league ledge leek leg
legend lemon length lens lentil lesson letter lettuce level lever liar library lid lily limb lime
linen liner lint lion lip liter lizard llama lobby lobster locket loft lord lore loss lot lottery
lounge lover lunch lung lute lyric machine magazine magician magnet magpie maid male mall mammal
manager mane manner manor mansion maple marble mare margin market marriage marsh mask mass mast
master mat mate mattress mayor maze meadow meal meaning meat medal medicine meeting melody melon
member memo memory menu mermaid message metal meteor meter method mile mill million miner mint
minute miracle mirror mission mist mistake mite mitten moat mob mode model mole mom moment monk
monkey monster month mood moon moor morning moss motel moth mother motion motor mound mountain mouth
movie muffin mug mule mum mural muscle museum mushroom musician mustache mystery myth nape napkin
nation nature navy neck necklace needle neighbor neighbour nephew nerve net nib niece night node
noise noodle nook nose notebook notion noun novel number nun nurse nut oaf oak oar oat oath ocean
octopus ode odor office officer ogre oil olive omelet omen onion onset opera opinion option orange
orb orchard orchid ore organ origin otter ounce outfit oven owl owner oyster package packet pact pad
page pail pain painter painting pair pal palace palm pan pancake panda pane panel pantry paper
parade parcel parent parrot parsnip part partner party passage passion passport password pastry
patch path patient patio pattern paw pea peach peacock peak peanut pear pearl pebble pedal peg pen
pencil penguin penny pepper perfume period person pest petal pew photo phrase piano pickle picnic
picture pie piece pier pig pigeon pill pillar pillow pilot pine pineapple pint pipe pirate pit pizza
plane planet plank plastic plate platter player plea pleasure plum plumber pocket pod podcast poem
poet poison pole policy pond pony poodle pool poppy porch port porter portion portrait position
postcard poster pot potion pouch powder power prank prawn prayer pretzel price priest prince
princess printer prison prize pro problem product profit program project proof prop pub pudding
puddle pug pulse pumpkin pun pup pupil puppet puppy purpose purse pyramid quarter queen quest quilt
rabbit raccoon rack racket radio radish raft rag rail railway rainbow raisin ram ramp ranch range
rascal rash rat raven ray razor reader reason receipt recipe reed reef region relative relic remedy
resin result rhythm rib ribbon riddle rider ridge rifle rim rind rink riot rite rival river road
robber robe robin robot rocket rod roe role romance roof rook room rooster root rope rose route
routine rug ruler rum rumor rung runner ruse sack saddle saga sailor saint salad salary sale salon
salt sample sand sandal sandwich sardine sauce saucer sauna sausage scale scandal scene scent scheme
school science scone scooter scout scrap screen script scroll sculpture sea seagull seam season
second secret section seed sentence sequel servant service session shack shadow shaft shark shawl
shed sheet shell sherry shield shirt shoe shore shot shoulder shower shrub side sight silence silk
singer sir siren sister site size skeleton skill skin skirt skull skunk sky slab slat slate sled
sleeve slipper slope slot sloth slug snack snail snake sneaker soap sock soda sofa soil soldier sole
solo son song sonnet soot soul soup source soy spa space spade sparrow speaker spear speech sphere
spice spider spike spine spire spirit sponge spoon sport spouse spout sprout square squirrel stable
staff stage stair stake stanza star station statue steak steed stem stew sticker stomach stone stool
storm story stove stranger strap straw stream street strength string stripe student studio stump sty
style subject suburb subway success sugar suitcase sum summer summit sun sunrise sunset supper
surface swamp swan sweater sweet sword symbol syrup system tab table tablet taco tact tail tailor
tale talent tango tank target tart task tavern tax taxi tea teacher teacup team teapot teen
telescope temper temple tenant tenor tent term terrace terror theater theme theory thigh thing thorn
thought threat throat throne thumb ticket tide tiger tile timer tin title toad toaster toddler toe
toffee toilet token tomb tome ton tone tongue tonic tool top topic torch tortoise total tourist
towel tower town toy tractor trait tray treasure tree trend trial tribe trifle trio troll trombone
troop trophy truck trumpet trunk truth tub tuba tube tulip tunnel turkey turnip turtle tutor tuxedo
twig twin umbrella uncle uniform union unit universe urn user vacation valley value vampire van vase
vat vault vegetable veil vein vent verb verse version vest vet vial vicar victim victory video villa
village villain vine viola violet violin virus vision visitor voice volume vowel voyage wafer waffle
wage wagon waist waiter wall wallet walnut walrus wand war wardrobe wart wasp way weapon weasel web
wedding wedge weed week weekend weight whale wheel whim whisker widow width wig willow window wine
wing winner winter wire wit witch witness wizard woe wok wood word worker world worm wreath wren
wrinkle wrist writer yacht yak yam yard yarn year yew yogurt yolk youth zebra zone zoo
