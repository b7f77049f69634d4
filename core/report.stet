// Works out what sharing is saving, site by site.

import unicode

import ./bodies { Bill, Bodies }
import ./objects { Objects }
import ./sharing { Sharing }
import ./site_queue { Standing }

pub data SiteReport {
  name: Text,
  standing: Standing,

  // These are about the site's strings that haven't been collected.
  strings: Size = 0,
  bytes: Size = 0,  // What they would take if each had its own body.
  bytes_saved: Size = 0,
  waiting: Size = 0,  // Those that are old enough, but are still queued or were passed over.

  // These count from the collector's start.
  examined: Size,
  duplicates: Size,
  work: Size,
}

pub data Report {
  sites: List<SiteReport>,  // The site that saves most comes first.
  strings: Size,            // Here and in every other figure, each part counts as one string.
  records: Size,
  messages: Size = 0,
  bytes_saved: Size,
  body_bytes: Size,   // The size of all the bodies that strings use, counting each once.
  arena_bytes: Size,  // The same, with the gaps between bodies that await a compaction.
  table_entries: Size,
}

pub fn make(objects: Objects, bodies: Bodies, sharing: Sharing) -> Report {
  var sites = sharing.sites.states.map(site => SiteReport {
    name: site.name,
    standing: site.queue.standing,
    examined: site.examined,
    duplicates: site.duplicates,
    work: site.work,
  })

  var bill = Bill.new()
  objects.each_string(bodies, (slot, place, id) => {
    edit site = sites[id]
    size = bodies.size_of(place)
    site.strings += 1
    site.bytes += size
    if sharing.is_waiting(slot) { site.waiting += 1 }
    if not bill.charge(bodies, place) { site.bytes_saved += size }
  })

  sites.sort_by(site => -site.bytes_saved)
  Report {
    strings: objects.string_count,
    records: objects.record_count,
    messages: objects.message_count(),
    bytes_saved: sites.sum(site => site.bytes_saved),
    body_bytes: bodies.live_bytes(),
    arena_bytes: bodies.arena_size(),
    table_entries: sharing.matcher.listed(bodies),
    sites,
  }
}

pub Report is Shown {
  fn text(self) -> Text {
    var rows: List<List<Text>> = [
      ["site", "standing", "strings", "examined", "duplicates", "bytes", "saved"],
    ]
    for site in @sites {
      counts = [site.strings, site.examined, site.duplicates, site.bytes, site.bytes_saved]
      rows.push([site.name, site.standing.name] + counts.map(count => count.with_commas()))
    }

    lines = unicode.format_table(rows, [:left, :left, :right, :right, :right, :right, :right])
    "{lines}{@bytes_saved.with_commas()} bytes saved, {@body_bytes.with_commas()} in use"
  }
}
