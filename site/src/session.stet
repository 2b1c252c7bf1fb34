// The game that's being played.
import ./levels { levels }

pub live level = levels[0]
pub live game = @level.start()
