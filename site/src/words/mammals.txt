aardvark alpaca anteater antelope ape baboon badger bat beagle bear beaver beluga bison boar bobcat
bonobo bronco buck buffalo bull bulldog bullock bunny burro bushbaby calf camel capybara caribou cat
cattle chamois cheetah chimp chipmunk civet collie colt corgi cougar cow coyote coypu cub deer dhole
dingo doe dog dolphin donkey dormouse dugong echidna eland elephant elk ermine ewe fawn ferret filly
foal fox gazelle gelding gerbil gibbon giraffe gnu goat gopher gorilla grizzly hamster hare hart
hedgehog heifer hind hippo hog horse hound human humpback husky hyena hyrax ibex impala jackal
jaguar jerboa kangaroo kid kitten kitty koala kudu lamb lapdog lemming lemur leopard lion lioness
llama loris lynx macaque mammal mammoth man manatee mandrill mare marmoset marmot marten mastiff
mastodon meerkat mice mink mole mongoose mongrel monkey moose mouse mule muskox muskrat mustang mutt
narwhal numbat ocelot okapi opossum orca oryx otter oxen panda pangolin panther peccary pig piglet
pika platypus polecat pony pooch poodle porpoise possum primate pug puma pup puppy quokka rabbit
raccoon ram rat reindeer rhino rodent roebuck sable seal serval setter sheep sheepdog shrew skunk
sloth sow spaniel squirrel stag stallion steed steer stoat swine tabby tamarin tapir terrier tiger
tigress tomcat vicuna vixen vole wallaby walrus warthog watchdog weasel whale whippet wildcat wolf
woman wombat yak zebra zebu
