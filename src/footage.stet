// Every shot that a level can use.
import ./clips { Clip, Subject, are_lettered_from_a }
import ./stories { Story }

pub table Shot   | story: Story | caption: Str                           | subject: Subject              | is_dull: Bool {
  cake_whole     | :cake        | "A cake stands whole."                 | :thing(:whole)                | false
  cake_cooling   | :cake        | "A cake cools. Slowly."                | :thing(:whole)                | true
  plate_empty    | :cake        | "A plate lies empty."                  | :thing(:ruined)               | false
  crumbs         | :cake        | "A long close-up of one crumb."        | :thing(:ruined)               | true
  dog_guilty     | :cake        | "A dog looks guilty."                  | :face("The dog", true)        | false
  dog_asleep     | :cake        | "The dog sleeps in a sunbeam."         | :face("The dog", false)       | true
  child_spoon    | :cake        | "A child licks a spoon."               | :face("The child", false)     | false
  child_hiding   | :cake        | "The child hides both hands."          | :face("The child", true)      | false
  grandpa_belt   | :cake        | "Grandpa loosens his belt."            | :face("Grandpa", false)       | false
  grandpa_shifty | :cake        | "Grandpa won't meet your eye."         | :face("Grandpa", true)        | false
  fridge         | :cake        | "The fridge hums."                     | :scenery                      | true

  castle_proud   | :beach       | "A sandcastle flies its flag."         | :thing(:whole)                | false
  castle_drying  | :beach       | "A sandcastle dries in the sun."       | :thing(:whole)                | true
  castle_flat    | :beach       | "A flag lies on a heap of sand."       | :thing(:ruined)               | false
  castle_heap    | :beach       | "A heap of sand, from another side."   | :thing(:ruined)               | true
  gull_sidling   | :beach       | "A gull sidles out of frame."          | :face("The gull", true)       | false
  gull_chip      | :beach       | "The gull swallows a whole chip."      | :face("The gull", false)      | false
  toddler_spade  | :beach       | "A toddler raises a spade."            | :face("The toddler", false)   | false
  toddler_bucket | :beach       | "The toddler hides under a bucket."    | :face("The toddler", true)    | false
  guard_feet     | :beach       | "A lifeguard hastily wipes her feet."  | :face("The lifeguard", true)  | false
  guard_staring  | :beach       | "The lifeguard stares out to sea."     | :face("The lifeguard", false) | true
  tide           | :beach       | "The tide goes out a little."          | :scenery                      | true

  printer_purrs  | :office      | "The printer purrs out pages."         | :thing(:whole)                | false
  printer_report | :office      | "The printer prints page 9 of 400."    | :thing(:whole)                | true
  printer_smokes | :office      | "Smoke curls from the printer."        | :thing(:ruined)               | false
  printer_error  | :office      | "A charred printer blinks ERROR 41."   | :thing(:ruined)               | true
  intern_toner   | :office      | "An intern scrubs off toner, fast."    | :face("The intern", true)     | false
  intern_coffee  | :office      | "The intern juggles six coffees."      | :face("The intern", false)    | false
  boss_hammer    | :office      | "The boss slips a hammer in a drawer." | :face("The boss", true)       | false
  boss_slides    | :office      | "The boss reads out a slide."          | :face("The boss", false)      | true
  cat_stretch    | :office      | "The office cat flexes a paw."         | :face("The cat", false)       | false
  cat_paper      | :office      | "The cat coughs up a paper clip."      | :face("The cat", true)        | false
  screensaver    | :office      | "A screensaver misses the corner."     | :scenery                      | true

  roses_bloom    | :garden      | "The rose bed is in full bloom."       | :thing(:whole)                | false
  roses_growing  | :garden      | "Roses grow, in real time."            | :thing(:whole)                | true
  roses_mud      | :garden      | "The rose bed is a sea of mud."        | :thing(:ruined)               | false
  roses_puddle   | :garden      | "A bare rose bed collects rain."       | :thing(:ruined)               | true
  goat_petal     | :garden      | "A goat stops chewing, abruptly."      | :face("The goat", true)       | false
  goat_shed      | :garden      | "The goat stands on a shed."           | :face("The goat", false)      | false
  vicar_knees    | :garden      | "The vicar covers his muddy knees."    | :face("The vicar", true)      | false
  vicar_sermon   | :garden      | "The vicar reaches his ninth point."   | :face("The vicar", false)     | true
  mayor_shears   | :garden      | "The mayor tests some giant shears."   | :face("The mayor", false)     | false
  mayor_hedge    | :garden      | "The mayor ducks behind a hedge."      | :face("The mayor", true)      | false
  gnome          | :garden      | "A gnome fails to catch a fish."       | :scenery                      | true

  portrait_hangs | :gallery     | "A masterpiece glows in its frame."    | :thing(:whole)                | false
  portrait_pan   | :gallery     | "A slow pan across the painting."      | :thing(:whole)                | true
  frame_empty    | :gallery     | "An empty frame swings on its nail."   | :thing(:ruined)               | false
  frame_dust     | :gallery     | "Dust settles on an empty frame."      | :thing(:ruined)               | true
  duchess_coat   | :gallery     | "A duchess pats her very square coat." | :face("The duchess", true)    | false
  duchess_toast  | :gallery     | "The duchess raises a glass."          | :face("The duchess", false)   | false
  mime_rope      | :gallery     | "A mime climbs down no rope."          | :face("The mime", false)      | false
  mime_silent    | :gallery     | "The mime refuses to comment."         | :face("The mime", true)       | false
  porter_keys    | :gallery     | "A porter swallows a small key."       | :face("The porter", true)     | false
  porter_mop     | :gallery     | "The porter mops the same tile."       | :face("The porter", false)    | true
  gift_shop      | :gallery     | "The gift shop is closed."             | :scenery                      | true
}

// Letters the shots from A, in the order given.
pub fn as_clips(shots: [Shot]) -> List<Clip> {
  require shots.size <= 26
  claim result.size == shots.size and are_lettered_from_a(result)

  List.filled_by(shots.size, place => {
    shot = shots[place]
    Clip {
      letter: Char(u8('A' + place)),
      caption: shot.caption,
      subject: shot.subject,
      is_dull: shot.is_dull,
    }
  })
}
