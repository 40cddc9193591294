// Sets up a country for a scene. Its rows are in place when the server starts, since the less that
// a scene sends, the more orders its races are run in.
import sql
import server/scenarios { TestClient, as_user }
import ../main { admin_token, with_server }

// The districts are written like "A B C:south", and are in the north unless they say otherwise.
// Those that come `later` are registered, but aren't on the first map. There are two measures,
// visits and births, and an account for each of the people below.
pub fn with_country(first_map: Str, later: Str = "", scene: fn()) {
  var rows: List<Sql> = [
    "insert into measure values ('visits', 'Clinic visits'), ('births', 'Births')",
    account_row("gia", "geographer", none),
    account_row("nia", "reporter", "north"),
    account_row("sam", "reporter", "south"),
    account_row("ana", "analyst", none),
  ]

  for district in first_map.words() { rows.push(district_row(district, true)) }
  for district in later.words() { rows.push(district_row(district, false)) }
  with_server(rows, scene)
}

fn account_row(name: Str, role: Str, region: Str?) -> Sql {
  """
    insert into account (name, role, region, token_hash)
    values ({name}, {role}, {region}, sha256({token_of(name).bytes}))
    """
}

fn district_row(district: Str, is_on_first_map: Bool) -> Sql {
  (code, region) = district.cut(':')
  "insert into district values ({code}, {code}, {region else "north"}, {is_on_first_map})"
}

fn token_of(name: Str) -> Text { "the-token-of-{name}-for-tests" }

pub fn with_token(name: Str, token: Str) -> TestClient {
  as_user(name).with_header("authorization", "Bearer {token}")
}

pub fn admin() -> TestClient { with_token("admin", admin_token) }

// The geographer.
pub fn gia() -> TestClient { with_token("gia", token_of("gia")) }

// The reporter for the north.
pub fn nia() -> TestClient { with_token("nia", token_of("nia")) }

// The reporter for the south.
pub fn sam() -> TestClient { with_token("sam", token_of("sam")) }

// The analyst.
pub fn ana() -> TestClient { with_token("ana", token_of("ana")) }
