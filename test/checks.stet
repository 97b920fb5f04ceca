// How the scripts in this folder fail. It has no `main`, so it isn't run as one.

pub data Failed { name: Text, why: Text }

pub Failed is Shown {
  fn text(self) -> Text { "{@name}: {@why}" }
}

pub fn ensure(name: Str, holds: Bool, why: Str = "the wrong answer") {
  if not holds { fail Failed { name, why } }
}
