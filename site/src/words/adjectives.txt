airy angry black bland blue blunt bold brave brief bright brisk broad brown bumpy busy calm cheap
chilly clean clear clever close cloudy clumsy cold cool cosy cozy crazy creepy crisp cruel curly
cute damp dark dear deep deft dense dirty dizzy dry dull dusty early easy faint fair fancy fast few
fierce fine firm fluffy foggy fond fresh friendly full funny fuzzy gentle grand gray great greedy
green grey grumpy hairy handy happy hard harsh healthy heavy high holy huge humble hungry icy itchy
jolly juicy keen kind large late lax lazy light likely lively lonely long loose loud lovely low
lucky mean merry messy mild moist muddy narrow nasty naughty near neat new nice noble noisy odd old
pale plain plump polite poor pretty proud pure quick quiet rainy rare rich ripe rosy rough round
rude rusty safe salty sane scary shallow sharp shiny short sick silly simple sleepy slow small smart
smelly smooth soft soggy soon sore sour spicy stale steady steep sticky stiff strange strict strong
sunny sure sweet swift tall tasty thick thirsty tight tiny tough tricky true ugly vague warm weak
weird white wide wild windy wise witty young
