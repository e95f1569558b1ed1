able aboard about above abroad absent absurd across active actual actually advice afar afraid aft
after again against ago aha ahead ahoy ajar alas alike alive all almost alone along aloud already
also although always amber amid among ample ancient and anew another anxious any anybody anymore
anyone anything anyway anywhere apart apt are arid arise arises arising armor arose around ashamed
ashore aside asleep ate attention avid awake aware away awe awesome awful awfully awkward awoke
backward backwards bacon bad badly baggage bald bamboo barefoot barely basic basil bear bearing
bears beat beaten beating beats beautiful became because become becomes becoming bedtime beef been
before began begin begins begun behind beige being below bend bending bends beneath bent beside
besides best bet bets better betting between beyond bid bids big bigger biggest bind binding binds
bingo bite bites biting bitten bitter blank bleak bled bleed bleeding bleeds blew blind bliss blond
blonde blood blow blowing blown blows born both bought bound brass bravo break breaking breaks bred
breed breeds brilliant bring bringing brings broccoli broke broken bronze brought build building
buildings builds built burnt burst bursts but buy buying buys bye calf calves came can cannot cans
careful careless cast casting casts casual catch catches catching cattle caught certain certainly
chalk champagne chaos cheddar cheerful chess chic child children chili china choose chooses choosing
chose chosen cinnamon civil clad clay clearly cling clings closely clothes clung cocoa cod come
comes coming common content copper coral corn cost costing costs cotton could courage coy creep
creeping creeps crept crooked crude curious current custard cut cuts cutting daft daily dairy
darling data daylight dead deadly deaf deal dealing deals dealt dearly death decent deeply deer
delicious denim dew did different difficult dig digging digs dire dirt distant dive dived dives
diving does doing done double dough down downhill downstairs drab drank draw drawn draws dreadful
dreamt drew drink drinking drinks drive driven drives driving drove drunk due dug during dusk dwell
dwells each eager earth easily east eat eaten eating eats echo echoes eerie eight eighteen eighth
eighty either elder eldest electric elegant eleven elf else elves energy enormous enough entire
entirely epic equal even ever every everybody everyone everything everywhere evil exact exactly
excellent except expensive extra faith fall fallen falling falls false fame famous far farther fat
fatal fed feed feeding feeds feel feels feet fell felt fiction fifteen fifth fifty fight fighting
fights final finally find finding finds first five flat flats fled flee flees flesh flew flies fling
flings flour flown fluff flung fly flying fog foolish foot for forbid foreign forever forgave forget
forgets forgive forgiven forgives forgot forgotten formal former forth forty forward fought foul
four fourteen fourth fragile frail frank frankly freedom freeze freezes freezing from froze frozen
fudge fully fun furious furniture furry further garlic gave geese general generous gently get gets
getting ginger give given gives giving glad gladly glee gloom gloomy glory glum goes going gold
golden golf gone goo good goodbye goodness goodnight goods goose gorgeous gosh got gotten grass
grateful gravel gravity gravy greed grew grief grim grind grinds grit gross grow growing grown grows
growth guilt guilty had half haloes halves handsome hang hanging hangs happily hardly has haste have
having hay haze hazel hazy health hear heard hearing hears held hell hello helpful hence her here
hero heroes hers herself hey hid hidden hide hides hiding him himself his hit hits hitting hoarse
hockey hold holding holds hollow homemade homesick homework honest honestly hooray hopeful hopeless
horrible hot hotter hottest how however humid hummus humor hundred hung hunger hurt hurting hurts
ideal idle ill important indeed indoor indoors inert inner innocent inside instead into irate its
itself ivory ivy jade jazz jealous jeans junk just justice karaoke keep keeping keeps kept ketchup
kin kindly kindness kinds kneel kneels knelt knew knife knives know knowing knowledge known knows
labor laid lain lame lard lately laughter laundry lava lavender lay laying lays lead leading leads
leaf leapt learnt least leather leave leaves leaving led left legal lemonade lend lending lends lent
less lest let lets letting lice life lightning lilac liquid lit little lives loaf loaves local logic
lone lose loses losing lost loudly loyal luck luggage lush mad madam made madly magic main mainly
major make makes making man mango mangoes many may maybe means meant meek meet meets mellow men
mercy mere merely mess met mice middle midnight might mighty minor minus mirth mishear misheard
modern modest money moonlight moose moral more most mostly mouse much mud music musical must mustard
myself naked native natural nearby nearly neatly neither neon nervous never news next nil nine
nineteen ninety ninth nobody none nonsense noon nope nor normal north nosy not nothing now nowhere
numb nutmeg obvious oddly off often okay once one ones online only onto oops opal opposite oral
ordinary other others ouch ought our ours out outdoor outdoors outer outside oval over overdue
overhear overheard oxen paid pajamas pants parsley partly past pasta pay paying pays peace peaceful
peat people per perfect perhaps pink plenty plus poetry police pollen popcorn popular pork porridge
posh possible potato potatoes pottery precious pride prime private probably proper prose public
purple put puts putting quickly quietly quit quite quits quitting quiz ran random rang rapid rarely
rather raw read reading reads ready real really recent recently red regular relief remote rhubarb
rice rid ridden ride rides riding right rights rigid ring ringing rings rise risen rises rising rode
romantic rotten royal rubber rubbish run running runs rural rye sacred sad sadder saddest sadly
sadness safely safety sage said salmon salsa same sang sank sap sat satin saw saws say saying says
scarce scarf scarlet scarves scissors secretly see seeing seek seeking seeks seen sees seldom self
selfish sell selling sells selves send sending sends senior sent series serious set sets setting
seven seventeen seventh seventy several severe sewn shake shaken shakes shaking shall she sheep
sheer shelf shelves shine shines shining shone shook shoot shooting shoots shorts should shown
shrank shrimp shrink shrinks shrunk shut shuts shutting shy sideways silent silver similar simply
since sing singing single sings sink sinking sinks sit sits sitting six sixteen sixth sixty slack
slain slang slatted slay sleek sleep sleeping sleeps sleet slender slept slid slide slides sliding
slight slightly slim slime sling slit slowly sly smelt smug snug sober social softly solar sold
solid some somebody somehow someone something sometimes somewhere sorrow sorry sought south sow sown
spat speak speaking speaks special sped speed speeding speeds spend spending spends spent spilt spin
spinach spinning spins spit spite spits splendid split splits spoke spoken sprang spread spreads
spring springs sprung spun squid stand standing stands stank stark steal stealing steals steel stern
stick sticking sticks still sting stings stink stinks stole stolen stood stout straight stride
strike strikes striking strode struck stuck stung stupid subtle such sudden suddenly sung sunk
sunlight sunshine super superb surely swam swear swears sweep sweeping sweeps swept swim swimming
swims swing swinging swings swore sworn swum swung take taken takes taking tar taught teach teaches
teaching teal tear tearing tears teeth tell telling tells ten tender tennis tens tense tenth
terrible than that the their theirs them then there these they thief thieves thin think thinking
thinks thinner third thirst thirteen thirty this those though thousand three threw through throw
throwing thrown throws thus till timber timid tinsel tipsy today tofu together told tomato tomatoes
tomorrow tonight too took tooth tore torn totally toward towards traffic tragic trash tread triple
trod trousers trout truly tuna turf tweed twelve twenty twice two unable under understand understood
undid undo undone unfair unhappy unique unknown unless unlike unlucky until unusual uphill upon
upper upright upset upsets upside upstairs urban urgent useful useless usual usually utter vain
valid vanilla vast vegan velvet very via vile vinegar vinyl vital vivid void volcano wake wakes
waking wallpaper warmth wary was wealth wear wearing wears weary weather weave weaves wed wee weekly
weep weeping weeps well wells went wept were west wet wetter what whatever wheat when whenever where
wherever whether which while who whoever whole whom whose why wicked wife will win wind winding
winds winning wins wisdom with within without wives woke woken wolf wolves woman women won wonderful
wooden wool wore worn worse worst worth worthy would wove woven wow write writes writing written
wrong wrote wry yeah yeast yellow yes yesterday yet yoga you your yours yourself yum zeal zero zest
zinc
