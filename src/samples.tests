// A short way for tests to write a video.
import ./clips { Clip, Subject }

// Makes a clip for each word, lettered from A. "whole", "ruined" and "scenery" are those subjects,
// and any other word is a face. A "!" after it is a guilty look, and a "~" makes the clip dull.
pub fn video(words: Str) -> List<Clip> {
  var made = List<Clip>()
  for word in words.words() {
    subject: Subject = match word.trim_suffix("~").trim_suffix("!") {
      "whole" => :thing(:whole)
      "ruined" => :thing(:ruined)
      "scenery" => :scenery
      name => :face(name, word.contains("!"))
    }

    letter = Char(u8(65 + made.size))
    made.push(Clip { letter, caption: word, subject, is_dull: word.ends_with("~") })
  }

  made
}

// With so few subjects, generated videos often repeat one.
pub type Word = whole | ruined | scenery | dog | cat | child

// All that a viewer can react to in a clip, for a test to generate.
pub data Sketch { word: Word, looks_guilty: Bool, is_dull: Bool }

// Makes a video of as many of the sketches as there are letters for.
pub fn video_of(sketches: [Sketch]) -> List<Clip> {
  words = sketches.first_items(26).map(sketch => {
    look = if sketch.looks_guilty { "!" } else { "" }
    pace = if sketch.is_dull { "~" } else { "" }
    "{sketch.word.name}{look}{pace}"
  })

  video(words.join(" "))
}
