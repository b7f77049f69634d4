// Says which strings are really in each site's queue, whose own entries may be stale.

import ./bodies { Bodies }
import ./chunks { Chunks }
import ./id_sets { IdSet }
import ./objects { Objects }
import ./sites { SiteId }
import ./slots { Slot }

pub type Roster { queued: read IdSet, objects: read Objects, chunks: read Chunks }

pub inline fn Roster.new(queued: IdSet, objects: Objects, bodies: Bodies) -> Roster {
  Roster { queued, objects, chunks: bodies.chunks }
}

// A queued slot may have been reused by another site's string since this site's entry was made.
pub fn Roster.has(self, slot: Slot, site: SiteId) -> Bool {
  @queued.has(slot) and @objects.site(slot, @chunks) == site
}
