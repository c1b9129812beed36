// The channel's viewers. Each keeps the same habits in every level, so the player gets to know
// them.
import ./viewers { Hunch, Patience, Quirk, Viewer }

pub table Regular | called: Str | hunch: Hunch | patience: Patience | quirk: Quirk {
  ada             | "Ada"       | :last_face   | :endless           | :attentive
  ben             | "Ben"       | :first_face  | :endless           | :attentive
  cho             | "Cho"       | :last_face   | :two_dull_shots    | :attentive
  dev             | "Dev"       | :face_before | :endless           | :attentive
  eli             | "Eli"       | :guilty_look | :four_clips        | :attentive
  fay             | "Fay"       | :face_after  | :two_dull_shots    | :attentive
  gus             | "Gus"       | :most_seen   | :two_dull_shots    | :attentive
  hal             | "Hal"       | :last_face   | :any_ruin          | :attentive
  ivy             | "Ivy"       | :first_face  | :endless           | :late
  joy             | "Joy"       | :face_before | :repeated_face     | :attentive
  kit             | "Kit"       | :last_face   | :endless           | :forgetful
  lou             | "Lou"       | :most_seen   | :four_clips        | :late
  max             | "Max"       | :face_after  | :repeated_face     | :attentive
}

pub fn Regular.viewer(self) -> Viewer {
  Viewer { name: @called, hunch: @hunch, patience: @patience, quirk: @quirk }
}
