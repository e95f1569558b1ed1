seeing you: glad you came
clothes: nice hat
the weather: cold night
the doormat: wipe your feet

dessert: saved you some cake
the buffet: this cheese smells
the smoke: who burnt the toast
a drink: more ice please

a secret: got some big news
a picture: that frame looks crooked
modern art: any child could paint
the price: blue costs extra

stalling: dance first talk later
sore feet: these shoes pinch
the noise: turn the music down
the crush: mind your elbows

old mail: still have your letters
a whodunit: never trust the butler
bad habits: always read the ending
dog ears: who folds pages

being kids: remember our tree house
pests: slugs ate every rose
a storm: was that thunder
the pond: frogs sing all night

living away: the city gets lonely
a vintage: this wine tastes purple
a fright: something just moved
the dark: someone find the switch

work: finally quit that awful job
a haunting: our ghost hates jazz
heirlooms: grandma kept every spoon
allergies: dust makes him sneeze

moving: signed the lease today
the sky: the moon looks enormous
a ride home: missed the last train
heights: please stop leaning over

the big news: meet your new neighbor
daybreak: here comes the sun
breakfast: anyone want eggs and coffee
the evening: best party this year
