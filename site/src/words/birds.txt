auk avocet bantam bird bittern bluebird bluejay bobolink bobwhite booby budgie bunting bustard
buzzard canary cardinal catbird chick chicken chough cockatoo cockerel condor coot cowbird crake
crane crow cuckoo curlew cygnet dipper dodo dove drake duck duckling dunlin dunnock eagle eaglet
egret eider emu falcon finch flamingo flicker fowl fulmar gander gannet geese godwit goose goshawk
gosling grackle grebe grosbeak grouse gull harrier hawk hen heron hobby hoopoe hornbill ibis jackdaw
jay junco kakapo kea kestrel killdeer kite kiwi lapwing lark linnet loon lorikeet lovebird lyrebird
macaw magpie mallard martin merlin moa moorhen myna mynah nightjar nuthatch oriole osprey ostrich
owl owlet parakeet parrot peacock peafowl peahen pelican penguin petrel pheasant phoebe pigeon
pintail pipit plover poultry puffin pullet quail quetzal rail raptor raven redstart redwing rhea
robin rook rooster seabird seagull shrike siskin skua skylark snipe songbird sparrow starling stilt
stork swallow swan swift tanager teal tern thrasher thrush titmouse toucan towhee turkey vireo
vulture wader wagtail warbler waxwing weaver wigeon woodcock wren
