arid balmy blast blizzard blowy bluster blustery bolt breeze breezy bright brisk calm chill chilly
chinook cirrus clammy clear climate cloud cloudy cold cool crisp cumulus cyclone damp dank deluge
dew dewdrop dewy downpour draft dreary drizzle drizzly drought dry dull fair fine flood flurry fog
foggy forecast freeze freezing frigid front frost frosty frozen gale gloom gloomy gust gusty hail
haze hazy headwind heat heatwave hot humid humidity ice icicle icy mild mist mistral misty mizzle
monsoon muggy murky nimbus nippy overcast pour pressure puddle rain rainbow raindrop rainfall rainy
rime scorcher shower showery sirocco sleet sleety slush slushy smog smoggy snow snowbank snowfall
snowy sprinkle squall squally steamy storm stormy stratus sultry sun sunbeam sunless sunlight sunlit
sunny sunshine swelter tailwind tempest thaw thermal thunder thundery tornado torrent torrid
tropical twister typhoon warm warmth weather wet whiteout wind windy wintry zephyr
