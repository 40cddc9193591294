// The register of districts: every district that has ever been on a map, or is about to be.
import json { Json }
import server/db { Tx }
import server/http { Created, SignedIn }
import server/verbs { Verbs }
import ./access { Bearer, Geographer }
import ./atlas { Atlas, District }
import ./terms { Code, Name, Year }

pub fn add_routes(edit router: http.Router<Bearer>) {
  router.change("POST /districts", register)
  router.change("PUT /districts/:code", describe)
  router.change("DELETE /districts/:code", remove)
  router.query("GET /districts", list)
  router.query("GET /maps/:year", show_map)
}

data DistrictList is Json { districts: List<District> }
data Registered is Json { added: Int }

// If a code is taken, the primary key refuses them all with a 409.
fn register(geographer: Geographer, edit tx: Tx, new: DistrictList) -> Created<Registered> {
  Created(Registered { added: tx.insert_all(access.districts_to_edit(geographer), new.districts) })
}

data Description is Json { name: Name, region: Code }

fn describe(geographer: Geographer, edit tx: Tx, code: Code, description: Description) {
  tx.must_change("""
    update {access.districts_to_edit(geographer)}
    set name = {description.name}, region = {description.region} where code = {code}
    """)
}

// If a change or a report names the district, a foreign key refuses this with a 409.
fn remove(geographer: Geographer, edit tx: Tx, code: Code) {
  tx.must_change("delete from {access.districts_to_edit(geographer)} where code = {code}")
}

fn list(_: SignedIn<Bearer>, edit tx: Tx) -> DistrictList {
  DistrictList { districts: atlas.all_districts(edit tx) }
}

fn show_map(_: SignedIn<Bearer>, edit tx: Tx, year: Year) -> DistrictList {
  DistrictList { districts: Atlas.load(edit tx).map_of(year) }
}
