// The subjects that a pool can ask for.
import ./words

const sky_words: Str = embed "words/sky.txt"
const mammal_words: Str = embed "words/mammals.txt"
const color_words: Str = embed "words/colors.txt"
const body_words: Str = embed "words/body.txt"
const produce_words: Str = embed "words/produce.txt"
const clothes_words: Str = embed "words/clothes.txt"
const bird_words: Str = embed "words/birds.txt"
const weather_words: Str = embed "words/weather.txt"
const music_words: Str = embed "words/music.txt"
const vehicle_words: Str = embed "words/vehicles.txt"
const garden_words: Str = embed "words/garden.txt"
const sea_words: Str = embed "words/sea.txt"

// A title follows "The pool wants five".
pub table Subject | title: Str                    | list: Str {
  sky             | "space words"                 | sky_words
  mammals         | "mammals"                     | mammal_words
  colors          | "colors"                      | color_words
  body            | "parts of the body"           | body_words
  produce         | "fruits or vegetables"        | produce_words
  clothes         | "things to wear"              | clothes_words
  birds           | "birds"                       | bird_words
  weather         | "weather words"               | weather_words
  music           | "music words"                 | music_words
  vehicles        | "vehicles or boats"           | vehicle_words
  garden          | "trees, herbs or flowers"     | garden_words
  sea             | "things that live in the sea" | sea_words
}

pub fn Subject.words(self) -> Set<Text> { words.word_set(@list) }
