// A short way for tests to write a video.
import ./clips { Clip, Subject }

// Makes a clip for each word, lettered from A. "whole", "ruined" and "scenery" are those subjects,
// and any other word is a face. A "!" after it is a guilty look, and a "~" makes the clip dull.
pub fn video(words: Str) -> List<Clip> {
  var made = List<Clip>()
  for word in words.words() {
    subject: Subject = match word.trim_suffix("~").trim_suffix("!") {
      "whole" => :thing(:whole)
      "ruined" => :thing(:ruined)
      "scenery" => :scenery
      name => :face(name, word.contains("!"))
    }

    letter = Char(u8(65 + made.size))
    made.push(Clip { letter, caption: word, subject, is_dull: word.ends_with("~") })
  }

  made
}
