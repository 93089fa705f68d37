// Tells the page what time it is, since a phone's own clock may be wrong.
//
// This mustn't be a query. Anyone can follow one of those, and its answer would then show when a
// hidden time was saved.
import server/backend
import server/http { Anyone }
import server/verbs { Verbs }

pub fn add_routes(edit router: backend.Router) { router.read("GET /time", tell) }

fn tell(_: Anyone) -> Moment { Clock.now() }
