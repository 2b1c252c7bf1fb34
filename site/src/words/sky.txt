aerolite airglow airlock alien altair antares aphelion apogee apollo aquarius aries asteroid astral
aurora azimuth bolide callisto cancer canopus capella capsule castor ceres cluster comet corona
cosmic cosmos crater crescent cygnus dark darkness dawn deneb dipper draco dusk dwarf earth eclipse
ecliptic equinox eris europa fireball flare galactic galaxy ganymede gemini gibbous gravity halo
heaven helium hydra jupiter lander launch leo libra liftoff luna lunar lyra mars martian mercury
meteor midnight module moon moonbeam moonlit moonrise moonset moonwalk nadir nebula neptune night
nova orb orbit orbital orbiter orion parallax parsec payload pegasus perigee perseus phase phobos
pisces planet pleiades pluto polaris pollux probe pulsar quasar rigel ring rocket rover saturn
scorpio shuttle sirius sky solar solstice space spaceman sputnik star stardust stargaze starlit
starry starship stellar sun sunbeam sundown sunlight sunrise sunset sunshine sunspot taurus titan
triton twilight twinkle ufo umbra universe uranus vacuum vega venus virgo void world wormhole zenith
zodiac
