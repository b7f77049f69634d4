// Times loads that are unlike a mailing. Its argument is the name of one, and it prints the answer.

import random

import dedup { Collector, Options, Ref }

type Load =
  | tiny
  | unique
  | half_shared
  | many_sites
  | cycles
  | popular
  | appends
  | large
  | no_budget

fn main() -> u8 {
  load = (if Env.args() is [name] { Load.from_name("{name}") } else { none }) else {
    Log.line("usage: unusual {Load.all.map(each_load => each_load.name).join(" | ")}")
    return 2
  }

  answer = match load {
    :tiny => tiny()
    :unique => mixed(Options { sample_every: 1 }, sites: 1, duplicates_in_8: 0)
    :half_shared => mixed(Options {}, sites: 1, duplicates_in_8: 4)
    :many_sites => mixed(Options {}, sites: 100_000, duplicates_in_8: 4)
    :no_budget => mixed(Options { budget: 0 }, sites: 3, duplicates_in_8: 4)
    :cycles => cycles()
    :popular => popular()
    :appends => appends()
    :large => large()
  }

  Console.print("{answer}")
  0
}

// Many collectors, with two strings each.
fn tiny() -> Int {
  var work = 0
  for _ in 0..20_000 {
    var heap = Collector.new()
    site = heap.site("greeting")
    heap.keep(heap.new_record([heap.new_string(site, "สวัสดี"), heap.new_string(site, "สวัสดี")]))
    for _ in 0..4 { work += heap.collect() }
  }

  work
}

// Strings that are kept directly, and released at random.
fn mixed(options: Options, sites: Size, duplicates_in_8: Size) -> Int {
  var heap = Collector.new(options), rng = random.new(0), strings = List<Ref>(), work = 0
  ids = List.filled_by(sites, n => heap.site("site {n}"))
  for n in 0..2_000_000 {
    number = if rng.below(8) < duplicates_in_8 { rng.below(100) } else { n }
    string = heap.new_string(ids[rng.below(sites)], number.zero_pad(80))
    heap.keep(string)
    strings.push(string)
    if n % 2 == 1 { heap.release(strings.swap_remove(rng.below(strings.size))) }
    if n % 20_000 == 0 { work += heap.collect() }
  }

  work + heap.report().bytes_saved
}

// A doubly linked list whose only root keeps moving, so each collection has to visit all of it.
fn cycles() -> Int {
  var heap = Collector.new()
  var head = heap.new_empty_record(2)
  heap.keep(head)
  for n in 0..1_000_000 {
    next = heap.new_empty_record(2)
    heap.set_field(next, 0, head)
    heap.set_field(head, 1, next)
    heap.keep(next)
    heap.release(replace(edit head, next))
    if n % 20_000 == 0 { heap.collect() }
  }

  heap.report().records
}

// Short-lived records that all refer to the same few strings.
fn popular() -> Int {
  var heap = Collector.new()
  strings = List.filled_by(4, n => heap.new_string(heap.site("header"), "header {n}"))
  heap.keep(heap.new_record(strings))
  for n in 0..5_000_000 {
    _ = heap.new_record(strings)
    if n % 20_000 == 0 { heap.collect() }
  }

  heap.report().records
}

fn appends() -> Int {
  var heap = Collector.new()
  strings = List.filled_by(1000, _ => heap.new_string(heap.site("draft"), ""))
  heap.keep(heap.new_record(strings))
  for n in 0..10_000_000 {
    heap.append(strings[n % 1000], "คำ ")
    if n % 200_000 == 0 { heap.collect() }
  }

  heap.report().body_bytes
}

fn large() -> Int {
  var heap = Collector.new()
  texts = List.filled_by(5, n => "{n}".repeat(300_000))
  for n in 0..5000 {
    heap.keep(heap.new_string(heap.site("attachment"), texts[n % 5]))
    if n % 40 == 0 { heap.collect() }
  }

  heap.report().bytes_saved
}
