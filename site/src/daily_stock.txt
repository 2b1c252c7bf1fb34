sky:
aerolite airglow airlock alien altair antares aphelion apogee apollo aquarius aries asteroid astral
aurora azimuth bolide callisto cancer canopus capella capsule castor ceres cluster comet corona
cosmic cosmos crater crescent cygnus dark darkness dawn deneb dipper draco dusk dwarf earth eclipse
ecliptic equinox eris europa fireball flare galactic galaxy ganymede gemini gibbous gravity halo
heaven helium hydra jupiter lander launch leo libra liftoff luna lunar lyra mars martian mercury
meteor midnight module moon moonbeam moonlit moonrise moonset moonwalk nadir nebula neptune night
nova orb orbit orbital orbiter orion parallax parsec payload pegasus perigee perseus phase phobos
pisces planet pleiades pluto polaris pollux probe pulsar quasar rigel ring rocket rover saturn
scorpio shuttle sirius sky solar solstice space spaceman sputnik star stardust stargaze starlit
starry starship stellar sun sunbeam sundown sunlight sunrise sunset sunshine sunspot taurus titan
triton twilight twinkle ufo umbra universe uranus vacuum vega venus virgo void world wormhole zenith
zodiac

mammals:
aardvark alpaca anteater antelope ape baboon badger bat beagle bear beaver beluga bison boar bobcat
bonobo bronco buck buffalo bull bulldog bullock bunny burro bushbaby calf camel capybara caribou cat
cattle chamois cheetah chimp chipmunk civet collie colt corgi cougar cow coyote coypu cub deer dhole
dingo doe dog dolphin donkey dormouse dugong echidna eland elephant elk ermine ewe fawn ferret filly
foal fox gazelle gelding gerbil gibbon giraffe gnu goat gopher gorilla grizzly hamster hare hart
hedgehog heifer hind hippo hog horse hound human humpback husky hyena hyrax ibex impala jackal
jaguar jerboa kangaroo kid kitten kitty koala kudu lamb lapdog lemming lemur leopard lion lioness
llama loris lynx macaque mammal mammoth man manatee mandrill mare marmoset marmot marten mastiff
mastodon meerkat mice mink mole mongoose mongrel monkey moose mouse mule muskox muskrat mustang mutt
narwhal numbat ocelot okapi opossum orca oryx otter oxen panda pangolin panther peccary pig piglet
pika platypus polecat pony pooch poodle porpoise possum primate pug puma pup puppy quokka rabbit
raccoon ram rat reindeer rhino rodent roebuck sable seal serval setter sheep sheepdog shrew skunk
sloth sow spaniel squirrel stag stallion steed steer stoat swine tabby tamarin tapir terrier tiger
tigress tomcat vicuna vixen vole wallaby walrus warthog watchdog weasel whale whippet wildcat wolf
woman wombat yak zebra zebu

colors:
amber amethyst apricot aqua ash auburn avocado azure beige black blond blonde blue blush brass brick
bronze brown buff burgundy canary caramel cardinal carmine celadon cerise cerulean charcoal cherry
chestnut cinnamon citrine claret cobalt cocoa coffee copper coral cream crimson cyan denim dun ebony
ecru eggshell emerald fawn flax flaxen fuchsia garnet ginger gold golden grape gray green grey
gunmetal hazel heather henna honey indigo ivory jade jet khaki lavender lemon lilac lime magenta
mahogany maize mango maroon mauve mint mocha moss mulberry mustard navy ocher ochre olive onyx opal
orange orchid peach pearl pewter pine pink platinum plum primrose puce pumpkin purple red rose rouge
ruby russet rust sable saffron sage salmon sand sapphire scarlet sepia sienna silver sky slate smoke
snow steel straw tan taupe tawny teal tomato topaz umber vanilla violet viridian wheat white wine
yellow

body:
abdomen ankle aorta appendix arch arm armpit artery back backbone beard belly bicep biceps bladder
blood body bone bosom bottom bowel brain breast brow bust butt buttock calf canine cell cheek chest
chin coccyx cochlea colon cornea cortex cranium cuticle digit dimple ear eardrum earlobe elbow eye
eyeball eyebrow eyelash eyelid face feet femur fibula finger fist flesh follicle foot forearm
forehead freckle gland groin gullet gum gut hair hand head heart heel hip humerus incisor instep
iris jaw jawbone joint jowl jugular kidney knee kneecap knuckle lap larynx lash leg lens lid
ligament limb lip liver lobe lung mandible marrow midriff molar mouth muscle mustache nail nape
navel neck nerve neuron nipple nose nostril organ ovary palate palm pancreas patella pelvis pharynx
pinkie pinky pore pupil radius retina rib ribcage rump sacrum saliva scalp scapula shin shinbone
shoulder sinew sinus skeleton skin skull sole spine spleen sternum stomach sweat tailbone tear teeth
temple tendon thigh thorax throat thumb thymus thyroid tibia tissue toe toenail tongue tonsil tooth
torso trachea tricep triceps trunk tummy ulna uterus uvula vein vertebra waist windpipe womb wrist

produce:
acai almond apple apricot arugula avocado banana bean beet beetroot berry bilberry broccoli cabbage
capsicum carrot cashew cassava celeriac celery chard cherry chestnut chickpea chicory chile chili
chive citron citrus coconut collard corn cress cucumber currant daikon damson date dewberry durian
edamame eggplant endive escarole fennel fig fruit garlic gherkin ginger gourd grape guava hazelnut
honeydew jalapeno jicama kale kiwi kohlrabi kumquat leek legume lemon lentil lettuce lime loquat
lychee maize mandarin mango marrow medlar melon mulberry mushroom okra olive onion orange papaya
parsley parsnip pawpaw pea peach peanut pear pecan pepper pickle pimento plantain plum pomelo potato
prune pumpkin quince radish raisin rhubarb romaine rutabaga salsify satsuma scallion shallot sloe
sorrel soybean spinach sprout spud squash sultana swede tamarind tangelo taro tomato tuber turnip
veggie walnut yam yuzu zucchini

clothes:
anklet anorak apparel apron armband armor ascot attire backpack bandana bandanna bangle bathrobe
beanie belt beret bib bikini blazer bloomers blouse boa boater bodice bonnet boot bootie bowler
bowtie boxers bra bracelet breeches briefs brogue brooch burka caftan camisole cap cape cardigan
cassock chaps chemise chinos choker cleat cloak cloche clog clothes clothing coat collar corset
costume cowl cravat crown cuff derby diaper doublet dress earmuff earring fedora fez fleece footwear
frock gaiter galosh garment garter gauntlet girdle glasses glove goggles gown habit hairband halter
hat headband heel helmet hijab hood hoodie hose jacket jeans jerkin jersey jewelry jumper jumpsuit
kaftan kerchief kilt kimono lapel leggings leotard lingerie lipstick loafer locket mantle mask mitt
mitten moccasin monocle muff muffler necklace necktie negligee nightcap nightie oilskin outfit
overall overalls overcoat oxford pajamas pants parka pendant perfume pinafore pocket polo poncho
pullover pump raincoat ribbon ring robe romper ruff sandal sari sarong sash satchel scarf shawl
shift shirt shoe shoelace shorts singlet skirt skullcap slacks sleeve slicker slip slipper smock
sneaker snood snowshoe snowsuit sock sombrero stetson stiletto stocking stole suit sundress sunhat
sweater swimsuit swimwear tabard tailcoat tam tee thong tiara tie tights toga top topcoat toque
trainer trilby trousers trunks tunic turban tutu tux tuxedo undies uniform veil vest visor waders
watch wetsuit wig wimple wrap yarmulke zipper

birds:
auk avocet bantam bird bittern bluebird bluejay bobolink bobwhite booby budgie bunting bustard
buzzard canary cardinal catbird chick chicken chough cockatoo cockerel condor coot cowbird crake
crane crow cuckoo curlew cygnet dipper dodo dove drake duck duckling dunlin dunnock eagle eaglet
egret eider emu falcon finch flamingo flicker fowl fulmar gander gannet geese godwit goose goshawk
gosling grackle grebe grosbeak grouse gull harrier hawk hen heron hobby hoopoe hornbill ibis jackdaw
jay junco kakapo kea kestrel killdeer kite kiwi lapwing lark linnet loon lorikeet lovebird lyrebird
macaw magpie mallard martin merlin moa moorhen myna mynah nightjar nuthatch oriole osprey ostrich
owl owlet parakeet parrot peacock peafowl peahen pelican penguin petrel pheasant phoebe pigeon
pintail pipit plover poultry puffin pullet quail quetzal rail raptor raven redstart redwing rhea
robin rook rooster seabird seagull shrike siskin skua skylark snipe songbird sparrow starling stilt
stork swallow swan swift tanager teal tern thrasher thrush titmouse toucan towhee turkey vireo
vulture wader wagtail warbler waxwing weaver wigeon woodcock wren

weather:
arid balmy blast blizzard blowy bluster blustery bolt breeze breezy bright brisk calm chill chilly
chinook cirrus clammy clear climate cloud cloudy cold cool crisp cumulus cyclone damp dank deluge
dew dewdrop dewy downpour draft dreary drizzle drizzly drought dry dull fair fine flood flurry fog
foggy forecast freeze freezing frigid front frost frosty frozen gale gloom gloomy gust gusty hail
haze hazy headwind heat heatwave hot humid humidity ice icicle icy mild mist mistral misty mizzle
monsoon muggy murky nimbus nippy overcast pour pressure puddle rain rainbow raindrop rainfall rainy
rime scorcher shower showery sirocco sleet sleety slush slushy smog smoggy snow snowbank snowfall
snowy sprinkle squall squally steamy storm stormy stratus sultry sun sunbeam sunless sunlight sunlit
sunny sunshine swelter tailwind tempest thaw thermal thunder thundery tornado torrent torrid
tropical twister typhoon warm warmth weather wet whiteout wind windy wintry zephyr

music:
adagio album allegro alto andante anthem aria arpeggio bagpipe ballad band banjo bar baritone bass
bassoon baton beat bebop bell blues bolero bongo bow brass bridge bugle bugler cadence cadenza
calypso canon cantata carol castanet cellist cello chant chime choir choral chorale chord chorus
clarinet clef coda composer concert concerto conga cornet country cowbell croon crooner cymbal
descant dirge disco ditty drum drumbeat drummer duet dulcimer duo encore ensemble etude falsetto
fanfare fiddle fiddler fife flat flute flutist folk forte fret fugue funk gig glee gong gospel
groove guitar harmonic harmony harp harpist hit horn hum hymn hymnal jam jazz jig jingle jive
jukebox karaoke kazoo key keyboard koto largo legato lullaby lute lyre lyric lyrical lyricist
madrigal maestro major mambo mandolin maraca march marimba mazurka measure medley melodic melody
metal mezzo minor minstrel minuet music musical musician nocturne note oboe oboist ocarina octave
octet opera operetta opus oratorio organ organist overture panpipe pianist piano piccolo pipe piper
pitch plectrum polka pop prelude presto psalm punk quartet quaver quintet ragtime rap rapper rattle
recital record recorder reed reel refrain reggae requiem rest rhapsody rhythm rhythmic riff rock
rondo round rumba salsa samba sax scale scat scherzo score serenade sextet shanty sharp sing singer
sitar ska snare solo soloist sonata song songbook soprano soul staccato staff stave string strum
suite swing symphony synth tabla tango techno tempo tenor timbre timpani toccata tone track treble
tremolo triad triangle trill trio trombone trumpet tuba tune tuneful tuner ukulele unison verse
vibrato viol viola violin vocal vocalist voice waltz whistle woodwind yodel zither

vehicles:
airbus aircraft airliner airplane airship ark auto balloon barge barque bicycle bike biplane blimp
boat bobsled bomber boxcar brig buggy bus cab caboose camper canoe car caravan caravel carriage
carrier cart catboat chariot chopper clipper coach copter coracle corvette coupe cruiser cutter
cycle dhow digger dinghy dogsled dory dragster dray dugout ferry fighter flagship flatbed forklift
frigate galleon galley gig glider gondola gunboat gunship handcart hansom hearse jalopy jeep jet
jetliner jitney junk kart kayak ketch launch lifeboat limo liner longboat longship lorry luge metro
minibus minivan monorail moped motorcar omnibus oxcart pedalo pedicab pickup plane pontoon pram punt
pushcart racecar raft railcar rickshaw rig roadster rocket rover rowboat sailboat sampan schooner
scooter scow seaplane sedan semi ship showboat shuttle sidecar skate ski skiff sled sledge sleigh
sloop snowplow starship steamer stroller sub subway surrey tandem tank tanker taxi taxicab toboggan
towboat tractor trailer train tram tramcar trawler tricycle trike trimaran trireme trolley truck tug
tugboat unicycle van vehicle vessel wagon warplane warship wherry yacht yawl zeppelin

garden:
acacia acorn agave alder allium almond aloe anemone anise apple apricot ash aspen aster azalea balsa
balsam bamboo banyan baobab basil bay beech begonia birch bloom blossom bluebell bonsai box boxwood
bracken bramble briar broom buckeye bulrush burdock bush cactus camellia campion catkin catnip
cattail cedar cherry chestnut chive clematis clover coconut conifer cosmos cowslip crocus cumin
cyclamen cypress daffodil dahlia daisy daylily dill dogwood ebony elder elm fennel fern fig fir flax
flower foxglove freesia fuchsia gardenia gentian geranium ginkgo gorse grass harebell hawthorn hazel
hazelnut heath heather hemlock hemp herb hibiscus hickory holly hop hornbeam hosta hyacinth iris ivy
jasmine jonquil juniper kudzu larch larkspur laurel lavender lemon lichen lilac lily lime linden
lobelia lotus lupin lupine magnolia mahogany mallow mangrove maple marigold marjoram mesquite
milkweed mimosa mint moss mulberry myrtle nettle oak oleander olive orchid oregano palm palmetto
pansy papyrus parsley peach pear pecan peony petunia phlox pine pink plane plant plum poplar poppy
primrose primula privet protea quince ragweed redwood reed rose rosebud rosemary rosewood rowan rush
sage saguaro salvia sapling sedge sedum seedling sequoia shamrock shrub snowdrop sorrel spruce sumac
sundew sycamore tamarisk tansy tarragon teak teasel thistle thyme tree trefoil trillium tulip
verbena vetch vine viola violet walnut weed willow wisteria yarrow yew yucca zinnia

sea:
abalone albacore alga algae anchovy anemone angler barnacle bass beluga blenny blowfish bluefin
bonito bream brill catfish clam cockle cod codfish conch conger copepod coral cowrie crab crawfish
crayfish dab diatom dogfish dolphin dory dugong eel eelgrass elver fish flatfish flounder fluke goby
grouper grunion gurnard haddock hagfish hake halibut herring humpback hydra isopod jelly kelp krill
lamprey limpet ling lionfish lobster lugworm lungfish mackerel mako manatee manta marlin medusa
mollusk monkfish moray mullet murex mussel narwhal nautilus nori oarfish octopus orca otter oyster
penguin perch pilchard pipefish plaice plankton pollock polyp pompano porgy porpoise prawn puffer
quahog ray remora rockfish sailfish salmon sardine sawfish scad scallop sculpin seagrass seahorse
seal seashell seaweed shad shark shell shrimp skate skipjack slug smelt snail snapper snook sole
sponge sprat squid starfish stingray sturgeon sunfish tang tarpon tope trout tuna turbot turtle
urchin wahoo walrus whale whelk whiting winkle wolffish wrack wrasse
