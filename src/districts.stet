// The register of districts: every district that has ever been on a map, or is about to be.
import json { Json }
import server/db { Tx }
import server/http { Created, SignedIn }
import server/verbs { Verbs }
import ./access { Geographer }
import ./atlas { Atlas, District }
import ./terms { Year }

pub fn add_routes(edit router: http.Router<Text>) {
  router.change("POST /districts", register)
  router.query("GET /districts", list)
  router.query("GET /maps/:year", show_map)
}

data DistrictList is Json { districts: List<District> }
data Registered is Json { added: Int }

// If a code is taken, the primary key refuses them all with a 409.
fn register(geographer: Geographer, edit tx: Tx, new: DistrictList) -> Created<Registered> {
  Created(Registered { added: tx.insert_all(access.districts_to_edit(geographer), new.districts) })
}

fn list(_: SignedIn<Text>, edit tx: Tx) -> DistrictList {
  DistrictList { districts: atlas.all_districts(edit tx) }
}

fn show_map(_: SignedIn<Text>, edit tx: Tx, year: Year) -> DistrictList {
  DistrictList { districts: Atlas.load(edit tx).map_of(year) }
}
