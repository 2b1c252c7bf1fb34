airbus aircraft airliner airplane airship ark auto balloon barge barque bicycle bike biplane blimp
boat bobsled bomber boxcar brig buggy bus cab caboose camper canoe car caravan caravel carriage
carrier cart catboat chariot chopper clipper coach copter coracle corvette coupe cruiser cutter
cycle dhow digger dinghy dogsled dory dragster dray dugout ferry fighter flagship flatbed forklift
frigate galleon galley gig glider gondola gunboat gunship handcart hansom hearse jalopy jeep jet
jetliner jitney junk kart kayak ketch launch lifeboat limo liner longboat longship lorry luge metro
minibus minivan monorail moped motorcar omnibus oxcart pedalo pedicab pickup plane pontoon pram punt
pushcart racecar raft railcar rickshaw rig roadster rocket rover rowboat sailboat sampan schooner
scooter scow seaplane sedan semi ship showboat shuttle sidecar skate ski skiff sled sledge sleigh
sloop snowplow starship steamer stroller sub subway surrey tandem tank tanker taxi taxicab toboggan
towboat tractor trailer train tram tramcar trawler tricycle trike trimaran trireme trolley truck tug
tugboat unicycle van vehicle vessel wagon warplane warship wherry yacht yawl zeppelin
