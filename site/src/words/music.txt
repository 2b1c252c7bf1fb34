adagio album allegro alto andante anthem aria arpeggio bagpipe ballad band banjo bar baritone bass
bassoon baton beat bebop bell blues bolero bongo bow brass bridge bugle bugler cadence cadenza
calypso canon cantata carol castanet cellist cello chant chime choir choral chorale chord chorus
clarinet clef coda composer concert concerto conga cornet country cowbell croon crooner cymbal
descant dirge disco ditty drum drumbeat drummer duet dulcimer duo encore ensemble etude falsetto
fanfare fiddle fiddler fife flat flute flutist folk forte fret fugue funk gig glee gong gospel
groove guitar harmonic harmony harp harpist hit horn hum hymn hymnal jam jazz jig jingle jive
jukebox karaoke kazoo key keyboard koto largo legato lullaby lute lyre lyric lyrical lyricist
madrigal maestro major mambo mandolin maraca march marimba mazurka measure medley melodic melody
metal mezzo minor minstrel minuet music musical musician nocturne note oboe oboist ocarina octave
octet opera operetta opus oratorio organ organist overture panpipe pianist piano piccolo pipe piper
pitch plectrum polka pop prelude presto psalm punk quartet quaver quintet ragtime rap rapper rattle
recital record recorder reed reel refrain reggae requiem rest rhapsody rhythm rhythmic riff rock
rondo round rumba salsa samba sax scale scat scherzo score serenade sextet shanty sharp sing singer
sitar ska snare solo soloist sonata song songbook soprano soul staccato staff stave string strum
suite swing symphony synth tabla tango techno tempo tenor timbre timpani toccata tone track treble
tremolo triad triangle trill trio trombone trumpet tuba tune tuneful tuner ukulele unison verse
vibrato viol viola violin vocal vocalist voice waltz whistle woodwind yodel zither
