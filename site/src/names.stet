// Ways of showing people.
import avatar { Avatar }
import locale

const max_faces = 4

pub fn with_you(name: Str, is_you: Bool) -> Text {
  if is_you { "{name} (you)" } else { name }
}

// A row of overlapping avatars.
pub view Faces(names: List<Text>) {
  <span class="faces" role="img" aria-label={locale.list(names)}>
    for i, name in names if i < max_faces key i { <Avatar name={name}/> }
    if names.size > max_faces { <small>"+{names.size - max_faces}"</small> }
  </span>
}
