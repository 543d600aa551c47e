// The route that lists the drivers.
import json { Json }
import sql { Row }
import server/db { Page, Tx }
import server/http { Staff }
import server/owned
import server/verbs { Verbs }
import ./access

pub fn add_routes(edit router: http.Router<Text>) { router.query("GET /drivers", list_drivers) }

pub data Profile { id: Text, name: Text, time_zone: Text }
pub Profile is Json, Row

fn list_drivers(staff: Staff<Text>, edit tx: Tx, paging: owned.Wanted<100>) -> Page<Profile> {
  tx.page<Profile>(access.drivers_for_staff(staff), "name, id", paging.page())
}
