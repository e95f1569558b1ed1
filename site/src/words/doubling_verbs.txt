admit bag ban bat beg blot blur bob brag brim bug cap chat chip chop chug clap clip clog commit con
control cram dab dim din dip dot drag drip drop drum dub emit fan fib fit flap flip flop fret gag
gel grab grin grip hem hop hug hum jab jam jog jot kid knit knot lag lob log lug map mar mop nab nag
nap nip nod occur omit pat permit pet pin plan plod plot plug pop prefer prod rap rebel refer regret
rig rip rob rot rub rut sag scan scar scrub shin ship shop shred shrug sin sip skid skim skip slam
slap slip snag snap snip sob sod span spot squat stab step stir stop strip strum strut stub stun
submit swap swat tag tan tap throb thud tip tot trap trek trim trip trot tug unplug unwrap wad wag
whip wrap yap zap zip
