acacia acorn agave alder allium almond aloe anemone anise apple apricot ash aspen aster azalea balsa
balsam bamboo banana banyan baobab basil bay beech begonia birch bloom blossom bluebell bonsai box
boxwood bracken bramble briar broom buckeye bulrush burdock bush cactus camellia campion catkin
catnip cattail cedar cherry chestnut chive clematis clover coconut conifer cosmos cowslip crocus
cumin cyclamen cypress daffodil dahlia daisy daylily dill dogwood ebony elder elm fennel fern fig
fir flax flower foxglove freesia fuchsia gardenia gentian geranium ginkgo gorse grass harebell
hawthorn hazel hazelnut heath heather hemlock hemp herb hibiscus hickory holly hop hornbeam hosta
hyacinth iris ivy jasmine jonquil juniper kudzu larch larkspur laurel lavender lemon lichen lilac
lily lime linden lobelia lotus lupin lupine magnolia mahogany mallow mango mangrove maple marigold
marjoram mesquite milkweed mimosa mint moss mulberry myrtle nettle oak oleander olive orange orchid
oregano palm palmetto pansy papyrus parsley peach pear pecan peony petunia phlox pine pink plane
plant plum poplar poppy primrose primula privet protea quince ragweed redwood reed rose rosebud
rosemary rosewood rowan rush sage saguaro salvia sapling sedge sedum seedling sequoia shamrock shrub
snowdrop sorrel spruce sumac sundew sycamore tamarisk tansy tarragon teak teasel thistle thyme tree
trefoil trillium tulip verbena vetch vine viola violet walnut weed willow wisteria yarrow yew yucca
zinnia
