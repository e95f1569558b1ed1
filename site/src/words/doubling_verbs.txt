admit bag ban bat beg blot blur bob brag bug cap chat chip chop chug clap clip clog commit control
cram dab dim dip dot drag drip drop drum fan fib fit flap flip flop fret gag grab grin grip hem hop
hug hum jab jam jog jot kid knit knot lag log lug map mop nab nag nap nip nod occur omit pat permit
pet pin plan plod plot plug pop prefer prod rap rebel refer regret rig rip rob rot rub sag scan scar
scrub ship shop shred shrug sin sip skid skim skip slam slap slip snag snap snip sob span spot squat
stab step stir stop strip strum strut stub stun submit swap swat tag tan tap throb thud tip trap
trek trim trip trot tug unplug unwrap wag whip wrap yap zap zip
