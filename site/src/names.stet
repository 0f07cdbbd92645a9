// Ways of showing people.
import avatar { Avatar }
import locale
import ../../share/direction { isolated }

const max_faces = 4

// Anyone can put "(you)" in their name, so the real one has a look of its own.
pub view Name(name: Str, is_you: Bool) {
  <b>
    {isolated(name)}
    if is_you { " " <span class="you">"(you)"</span> }
  </b>
}

pub fn listed(names: [Text]) -> Text { locale.list(names.map(name => isolated(name))) }

// The initials of "Ann (2)" are A2.
pub view Face(name: Str, ...span) {<Avatar name={name.replace(" (", " ")} .../>}

// A row of overlapping avatars.
pub view Faces(names: List<Text>) {
  <span class="faces" role="img" aria-label={listed(names)}>
    for i, name in names if i < max_faces key i { <Face name={name}/> }
    if names.size > max_faces { <small>"+{names.size - max_faces}"</small> }
  </span>
}
