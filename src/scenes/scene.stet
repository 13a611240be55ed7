// The shape of one day's writing. Line breaks in the text mean nothing, as it's wrapped to print.

// Both ways to act are well meant. One presumes on the friendship, and the other holds back.
pub type Manner = familiar | polite

pub data Choice {
  deed: Text,  // for the menu and the diary
  hurt: Text,  // what he admits at last, if it was a slight
  glad: Text,  // the same, if it was a kindness
}

// A hint echoes the setup, so it fits either choice. THING stands for the trifle that he claims to
// be talking about.
pub type Hint = Text where it.contains("THING")

pub data Scene { setup: Text, hint: Hint, familiar: Choice, polite: Choice }

pub fn Scene.choice(self, manner: Manner) -> read Choice {
  match manner {
    :familiar => @familiar
    :polite => @polite
  }
}
