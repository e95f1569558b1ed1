an escape: meet near the back door
a rescue: pretend you need help
old times: you never change
your outfit: your shirt looks inside out
tomorrow: come over for lunch
a loan: still have your ladder
a plan: race you home
gratitude: thanks for listening
a snack: hid the good chips
the music: they found our song
moving day: help carry the piano
a confession: broke your favorite mug
your teeth: you have some spinach
a promise: same time next week
a holiday: pack for the beach
a secret: bought two baby goats
the spare key: look under the mat
your jokes: missed that silly laugh
a photo: smile and look rich
friendship: you make this fun
