// Works out what sharing is saving, site by site.

import bitset { BitSet }

import dedup { Report, SiteReport }
import ./bodies { Bodies }
import ./objects { Objects }
import ./sharing { Sharing }

pub fn make(objects: Objects, bodies: Bodies, sharing: Sharing) -> Report {
  var sites = sharing.sites.states.map(site => SiteReport {
    name: site.name,
    standing: site.queue.standing,
    examined: site.examined,
    duplicates: site.duplicates,
    work: site.work,
  })

  // One string pays for each body, and the rest save its size. That's the first to be visited of
  // those with the lowest rank.
  var paid_for = BitSet.new()
  objects.each_string((slot, header) => {
    edit site = sites[header.site]
    size = bodies.size_of(header.body)
    site.strings += 1
    site.bytes += size
    if sharing.is_waiting(slot) { site.waiting += 1 }
    is_paying = header.rank == bodies.lowest_rank(header.body) and paid_for.add(header.body)
    if not is_paying { site.bytes_saved += size }
  })

  sites.sort_by(site => -site.bytes_saved)
  Report {
    strings: objects.string_count,
    records: objects.record_count,
    messages: objects.message_count,
    bytes_saved: sites.sum(site => site.bytes_saved),
    body_bytes: bodies.live_bytes,
    arena_bytes: bodies.live_bytes,
    table_entries: sharing.matcher.listed(bodies),
    sites,
  }
}
