abalone albacore alga algae anchovy anemone angler barnacle bass beluga blenny blowfish bluefin
bonito bream brill catfish clam cockle cod codfish conch conger copepod coral cowrie crab crawfish
crayfish dab diatom dogfish dolphin dory dugong eel eelgrass elver fish flatfish flounder fluke goby
grouper grunion gurnard haddock hagfish hake halibut herring humpback hydra isopod jelly kelp krill
lamprey limpet ling lionfish lobster lugworm lungfish mackerel mako manatee manta marlin medusa
mollusk monkfish moray mullet murex mussel narwhal nautilus nori oarfish octopus orca otter oyster
penguin perch pilchard pipefish plaice plankton pollock polyp pompano porgy porpoise prawn puffer
quahog ray remora rockfish sailfish salmon sardine sawfish scad scallop sculpin seagrass seahorse
seal seashell seaweed shad shark shell shrimp skate skipjack slug smelt snail snapper snook sole
sponge sprat squid starfish stingray sturgeon sunfish tang tarpon tope trout tuna turbot turtle
urchin wahoo walrus whale whelk whiting winkle wolffish wrack wrasse
