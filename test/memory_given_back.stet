// Checks that the memory of a body or a chunk goes back to the allocator, however it loses its last
// string. Each load fills several collectors in turn and holds on to them all, so the process's
// peak only stays low if each can use what the one before gave back.

import dedup { Collector, Options, Part, Ref }

import ./support/checks { usage }

const text_bytes = 20_000_000
const collectors = 8

// Keeping the memory would take `collectors` times the text.
const allowed_peak = 4 * text_bytes

// Where the strings' bytes are. Those in parts are each a message's only part.
type Home = chunks | edited_bodies | large_bodies | small_parts | large_parts

// How the strings come to leave them. When most are collected, a compaction moves the rest.
type Fate =
  | collected
  | mostly_collected
  | examined_and_collected
  | shared
  | emptied
  | examined_and_emptied

data Load { home: Home, fate: Fate }

fn Load.fill_and_empty(self) -> Collector {
  var heap = Collector.new(Options { min_age: 1, budget: 0, table_capacity: 1024, sample_every: 1 })
  site = heap.site("attachment")
  size = if @home is :large_bodies | :large_parts { 100_000 } else { 4000 }
  strings = List.filled_by(text_bytes / size, n => {
    text = (if @fate is :shared { 0 } else { n }).zero_pad(size)
    string = if @home is :small_parts | :large_parts {
      heap.new_message(site, [Part { site, text }])
    } else {
      heap.new_string(site, text)
    }

    if @home is :edited_bodies { heap.append(string, "!") }
    heap.keep(string)
    string
  })

  heap.collect()
  if @fate is :examined_and_collected | :shared | :examined_and_emptied {
    heap.deduplicate(1 << 30)
  }

  for n, string in strings {
    match @fate {
      :collected | :examined_and_collected => heap.release(string)
      :mostly_collected => if n % 15 != 0 { heap.release(string) }
      :emptied | :examined_and_emptied => heap.set_text(string, "")
      :shared => {}
    }
  }

  heap.collect()
  left = match @fate {
    :collected | :examined_and_collected | :emptied | :examined_and_emptied => 0
    :mostly_collected => strings.size.ceil_div(15)
    :shared => 1
  }

  if heap.report().arena_bytes != left * (size + Int(@home is :edited_bodies)) {
    panic("the arena has just the strings that are left")
  }

  heap
}

fn main() -> u8 {
  for home in Home.all {
    for fate in Fate.all {
      load = Load { home, fate }
      held = List.filled_by(collectors, _ => load.fill_and_empty())
      peak = usage().peak_bytes
      if peak > allowed_peak {
        Console.print("{load}: {held.size} collectors took {peak} bytes")
        return 1
      }
    }
  }

  0
}
