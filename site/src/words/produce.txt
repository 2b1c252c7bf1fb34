acai almond apple apricot arugula avocado banana bean beet beetroot berry bilberry broccoli cabbage
capsicum carrot cashew cassava celeriac celery chard cherry chestnut chickpea chicory chile chili
chive citron citrus coconut collard corn cress cucumber currant daikon damson date dewberry durian
edamame eggplant endive escarole fennel fig fruit garlic gherkin ginger gourd grape guava hazelnut
honeydew jalapeno jicama kale kiwi kohlrabi kumquat leek legume lemon lentil lettuce lime loquat
lychee maize mandarin mango marrow medlar melon mulberry mushroom nut okra olive onion orange papaya
parsley parsnip pawpaw pea peach peanut pear pecan pepper pickle pimento plantain plum pomelo potato
prune pumpkin quince radish raisin rhubarb romaine rutabaga salsify satsuma scallion shallot sloe
sorrel soybean spinach sprout spud squash sultana swede tamarind tangelo taro tomato tuber turnip
veggie walnut yam yuzu zucchini
