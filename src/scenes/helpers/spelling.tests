// Ways to type a name, for the scenes that compare it with a login or a password.
import unicode

pub type Spelling = same | capitals | padded | split_accents | followed_by(Text) | other(Text)

pub fn Spelling.of(self, name: Str) -> Text {
  match self {
    :same => name
    :capitals => unicode.upper(name)
    :padded => " {name} "
    :split_accents => unicode.nfd(name)
    :followed_by(more) => name + more
    :other(text) => text
  }
}
