// The clubs that earlier releases saved in earlier_data/, and how a scene opens one.
import ./main { play_on }

// The last release that had no shown names saved this. Ann started a club, and five people joined,
// in the opposite order from that of their accounts:
// - "ann"
// - Bo, who wrote before chapter 1 and left, and then another Bo
// - Di, who wrote a sealed comment on chapter 1 and left, and then another Di
pub const before_numbering = embed "earlier_data/before_numbering/"

// The last release that showed no activity saved this. Ann, Bo and Cy joined on day 0. Bo wrote a
// comment on day 1, Cy replied on day 2, Ann gave it a heart on day 3, and Bo edited it on day 4.
pub const before_activity = embed "earlier_data/before_activity/"

// The last release in which a nonprinting character told names apart saved this. Ann hosts Bo and
// Cy, and has taken the name "Cy" followed by U+FFFC.
pub const before_stricter_matching = embed "earlier_data/before_stricter_matching/"

// Starts the server on one of those, and runs a scene. Its people need `signed_in_afresh`.
pub fn play_on_saved(files: [(Str, [u8])], scene: fn()) {
  paths: List<Text> = files.map(((name, _)) => "data/{name}")
  play_on(List.filled_by(files.size, i => (paths[i][..], files[i].1)), scene)
}
