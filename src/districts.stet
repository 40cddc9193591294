// The register of districts: every district that has ever been on a map, or is about to be.
import json { Json }
import sql { Row }
import server/db { Tx }
import server/http { Created }
import server/verbs { Verbs }
import ./access { Geographer }
import ./terms { Code, Name }

pub fn add_routes(edit router: http.Router<Text>) { router.change("POST /districts", register) }

// A district that isn't on the first map is on none until a split or a merger creates it.
pub data District is Json, Row { code: Code, name: Name, region: Code, is_on_first_map: Bool }

data NewDistricts is Json { districts: List<District> }
data Registered is Json { added: Int }

// If a code is taken, the primary key refuses them all with a 409.
fn register(geographer: Geographer, edit tx: Tx, new: NewDistricts) -> Created<Registered> {
  Created(Registered { added: tx.insert_all(access.districts_to_edit(geographer), new.districts) })
}
