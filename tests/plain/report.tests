// Works out what sharing is saving, site by site.

import bitset { BitSet }

import dedup { Report, SiteReport }
import ./bodies { Bodies }
import ./objects { Objects, StringHeader }
import ./sharing { Sharing }

pub fn make(objects: Objects, bodies: Bodies, sharing: Sharing) -> Report {
  var sites = sharing.sites.states.map(site => SiteReport {
    name: site.name,
    standing: site.queue.standing,
    examined: site.examined,
    duplicates: site.duplicates,
    work: site.work,
  })

  // One string pays for each body, and the rest save its size. That's the string that had it first,
  // or if that one has gone, the first of the others to be visited. Late copies come last, in the
  // order of their sites.
  var paid_for = BitSet.new(), joiners = List<StringHeader>()
  objects.each_string((_, header) => if not header.has_joined { paid_for.add(header.body) })
  objects.each_string((slot, header) => {
    edit site = sites[header.site]
    size = bodies.size_of(header.body)
    site.strings += 1
    site.bytes += size
    if sharing.is_waiting(slot) { site.waiting += 1 }
    if header.has_joined { joiners.push(header) }
  })

  joiners.sort_by(header => if header.is_late_copy { Int(header.site) } else { -1 })
  for header in joiners {
    if not paid_for.add(header.body) {
      sites[header.site].bytes_saved += bodies.size_of(header.body)
    }
  }

  sites.sort_by(site => -site.bytes_saved)
  Report {
    strings: objects.string_count,
    records: objects.record_count,
    messages: objects.message_count,
    bytes_saved: sites.sum(site => site.bytes_saved),
    body_bytes: bodies.live_bytes,
    arena_bytes: bodies.live_bytes,
    table_entries: sharing.matcher.listed(bodies),
    sites,
  }
}
