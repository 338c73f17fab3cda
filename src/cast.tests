// The people whom many scenes start with. Each letter means the same child in all of them.
import server/scenarios { TestClient }
import ./steps { Fan, add_child, befriend, hire, open_studio, queue, sign_up }

// A, B and C are friends with each other, and the rest have no friends. Everyone's fallback is
// English, and A is seven years older than B and C.
pub data Cast {
  a: Fan,  // Funke's child, "brave lion", who reads Yoruba
  b: Fan,  // Claire's child, "brave cat", who reads French
  c: Fan,  // Dayo's child, "brave dragon", who reads English
  d: Fan,  // Claire's other child
  m: Fan,  // Mallory's child
  n: Fan,  // Mallory's other child
  editor: TestClient,
  mo: TestClient,  // a moderator
}

// Loads the demo's phrasebook, and signs everyone up.
pub fn gather() -> Cast {
  (editor, mo) = (open_studio(), hire("mo", "moderator"))
  a = add_child(sign_up("funke"), "a", "yo", 2012)
  b = add_child(sign_up("claire"), "b", "fr", 2019, "brave(cat)")
  c = add_child(sign_up("dayo"), "c", "en", 2019, "brave(dragon)")
  for (one, other) in [(a, b), (a, c), (b, c)] { befriend(one, other) }
  (d, mallory) = (add_child(b.guardian, "d"), sign_up("mallory"))
  Cast { a, b, c, d, m: add_child(mallory, "m"), n: add_child(mallory, "n"), editor, mo }
}

pub fn Cast.queue(self) -> List<Text> { queue(@mo, [@a, @b, @c, @d, @m, @n]) }

// The ids of A's two posts, and of B's answer to the first.
pub data LostCat { sad: Text, glad: Text, cheer: Text }

// A has posted "I lost my cat" and "I saw two lions", and B has answered each with "that's great!".
pub fn lost_cat() -> (Cast, LostCat) {
  cast = gather()
  Cast { a, b, editor, .. } = cast
  i_lost = `{"kind":"news","opens":true,"slots":[{"name":"animal","kinds":["animal"]}]}`
  for (path, body) in [
    ("", i_lost),
    ("/wordings/en", `{"forms":[{"text":"I lost my {animal}"}]}`),
    ("/wordings/fr", `{"forms":[{"text":"j'ai perdu mon {animal}"}]}`),
    ("/approval", ""),
  ] {
    expect editor.put("/entries/i-lost{path}", body).status() == 204
  }

  sad = a.post("i-lost(cat)").text_at("id")
  glad = a.post("i-saw(some(two lion))").text_at("id")
  cheer = b.reply(sad, "wow").text_at("id")
  expect b.reply(glad, "wow").status() == 201
  (cast, LostCat { sad, glad, cheer })
}
