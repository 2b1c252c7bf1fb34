amber amethyst apricot aqua ash auburn avocado azure beige black blond blonde blue blush brass brick
bronze brown buff burgundy canary caramel cardinal carmine celadon cerise cerulean charcoal cherry
chestnut cinnamon citrine claret cobalt cocoa coffee copper coral cream crimson cyan denim dun ebony
ecru eggshell emerald fawn flax flaxen fuchsia garnet ginger gold golden grape gray green grey
gunmetal hazel heather henna honey indigo ivory jade jet khaki lavender lemon lilac lime magenta
mahogany maize mango maroon mauve mint mocha moss mulberry mustard navy ocher ochre olive onyx opal
orange orchid peach pearl pewter pine pink platinum plum primrose puce pumpkin purple red rose rouge
ruby russet rust sable saffron sage salmon sand sapphire scarlet sepia sienna silver sky slate smoke
snow steel straw tan taupe tawny teal tomato topaz umber vanilla violet viridian wheat white wine
yellow
