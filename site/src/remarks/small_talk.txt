a pet: our cat opens doors
a parrot: the bird knows too much
baking: bread needs more time
the dentist: lost another tooth
parking: left the car uphill
a wedding: the bride ran away
fishing: caught one old boot
exercise: yoga hurt both knees
the office: that meeting never ended
a baby: she sleeps all day
a trip: they lost our bags
knitting: one sleeve came out long
the soup: needs more salt
astrology: blame the planets
a haircut: asked for one inch
the host: who actually lives here
money: rent went sky high
camping: bears took the tent
a phone: battery just died
football: that goal should count
a film: the book was better
plants: even the cactus died
bees: the queen has left
a diet: only eat green food
chess: never move the king
the plumbing: the sink sings
a novel: almost wrote page one
a date: brought his mother along
winter: snow before morning
tea: milk goes last
a magician: that rabbit bit him
laundry: where are the socks
a band: our drum was stolen
sailing: the boat mostly floats
insomnia: tried counting sheep
a tattoo: they spelled mom wrong
the neighbors: their fence keeps moving
a recipe: double the garlic
a dream: could fly but slowly
a spill: nobody saw the rug
the coats: mine was the red one
golf: found sand every time
a puzzle: one piece went missing
pizza: pineapple belongs there
a puppy: chewed both slippers
the zoo: the monkey waved back
school: forgot the homework
a birthday: too many candles
