anklet anorak apparel apron armband armor ascot attire backpack bandana bandanna bangle bathrobe
beanie belt beret bib bikini blazer bloomers blouse boa boater bodice bonnet boot bootie bowler
bowtie boxers bra bracelet breeches briefs brogue brooch burka caftan camisole cap cape cardigan
cassock chaps chemise chinos choker cleat cloak cloche clog clothes clothing coat collar corset
costume cowl cravat crown cuff derby diaper doublet dress earmuff earring fedora fez fleece footwear
frock gaiter galosh garment garter gauntlet girdle glasses glove goggles gown habit hairband halter
hat headband heel helmet hijab hood hoodie hose jacket jeans jerkin jersey jewelry jumper jumpsuit
kaftan kerchief kilt kimono lapel leggings leotard lingerie lipstick loafer locket mantle mask mitt
mitten moccasin monocle muff muffler necklace necktie negligee nightcap nightie oilskin outfit
overall overalls overcoat oxford pajamas pants parka pendant perfume pinafore pocket polo poncho
pullover pump raincoat ribbon ring robe romper ruff sandal sari sarong sash satchel scarf shawl
shift shirt shoe shoelace shorts singlet skirt skullcap slacks sleeve slicker slip slipper smock
sneaker snood snowshoe snowsuit sock sombrero stetson stiletto stocking stole suit sundress sunhat
sweater swimsuit swimwear tabard tailcoat tam tee thong tiara tie tights toga top topcoat toque
trainer trilby trousers trunks tunic turban tutu tux tuxedo undies uniform veil vest visor waders
watch wetsuit wig wimple wrap yarmulke zipper
