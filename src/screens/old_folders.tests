// Data folders that earlier releases saved, each on January 8, 2027, and how a scene starts on one.
import server/scenarios { anonymous, checkpoint }
import ../account { mailed_code, signed_in }
import ../helpers { Colleague, address_of }
import ../main { play_in_zone }
import ../reset

// From the release whose last record is saved/0004. Mia and Eli joined by themselves. She edited
// one note, withdrew another that he had answered, and then signed.
pub const old_data = embed "../../test/old_data/"

// From the release whose last record is saved/0005. It has the notes of `write_lifted_year`, a
// signed 4 for them, and a later draft.
pub const old_draft = embed "../../test/old_draft/"

// From the release whose last record is saved/0009. A second "Mia", whose address has a Cyrillic
// letter, manages Cy and has asked Dee. The real Mia has signed Eli's 2027 as a 2, from two notes.
pub const old_lookalike = embed "../../test/old_lookalike/"

pub fn play_on(folder: [(Str, [u8])], scene: fn()) {
  paths = folder.map(((name, _)) => "data/{name}")
  var files = List<(Str, [u8])>()
  for i, (_, bytes) in folder { files.push((paths[i], bytes)) }
  play_in_zone("UTC0", files: files, scene)
}

// A scene can't check a real password's hash, so test/old_data.sh tries the old password.
pub fn returning(name: Str) -> Colleague {
  since = checkpoint()
  anonymous().send(Server.reset.send_link("{name}@example.com"))
  anonymous().send(Server.reset.set_password(mailed_code(name, since), "a-password"))
  client = signed_in(name)
  Colleague { client, id: client.send(Server.account.my_id()), address: address_of(name) }
}
