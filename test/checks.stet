// How the scripts in this folder fail.

pub type Mismatch { what: Text }

pub Mismatch is Shown {
  fn text(self) -> Text { "something's wrong with {@what}" }
}

pub fn check(holds: Bool, what: Str) {
  if not holds { fail Mismatch { what } }
}
