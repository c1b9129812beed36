// The stories that videos are about, and the words that viewers use for them.
import ./beliefs { Belief }
import ./clips { State }

pub table Story | thing: Str   | whole_noun: Str | ruined_noun: Str | harm: Str   | help: Str {
  cake          | "cake"       | "cake"          | "crumbs"         | "ate"       | "baked"
  beach         | "sandcastle" | "towers"        | "rubble"         | "flattened" | "built"
  office        | "printer"    | "printing"      | "smoke"          | "broke"     | "fixed"
  garden        | "rose bed"   | "roses"         | "mud"            | "wrecked"   | "planted"
  gallery       | "painting"   | "art"           | "bare wall"      | "stole"     | "returned"
}

pub fn Story.noun(self, state: State) -> Str {
  if state is :whole { @whole_noun } else { @ruined_noun }
}

// Puts a belief into words, as in "The dog ate the cake".
pub fn Story.statement(self, belief: Belief) -> Text {
  :made(state, doer) = belief else return "Nothing happened"
  deed = "{if state is :whole { @help } else { @harm }} the {@thing}"
  if doer is some(name) { "{name} {deed}" } else { "Somebody unknown {deed}" }
}
