// A garbage collector for strings, messages and the records that hold them, which makes equal
// strings and parts share one body once they've survived a few collections.

pub module

part copies, messages, messages_rules

import ./core/ages { Ages }
import ./core/bodies {
  Bodies, BodyId, Place, only_frozen_is_shared, others_are_kept, uses_body, vacant_slot_is_served,
}
import ./core/chunks { Chunks }
import ./core/lookup
import ./core/matcher
import ./core/objects {
  Objects, held_is_alive, links_are_kept, parts_are_apart, path_survives, slot_in,
}
import ./core/options
import ./core/part_lists { max_new_parts }
import ./core/problem
import ./core/report
import ./core/sharing { Sharing }
import ./core/site_queue
import ./core/sites { SiteId }
import ./core/slots { Slot }

// Refers to a string, a record or a message. Two Refs are equal only if they're the same object,
// whatever it holds. Nothing ties a Ref to its collector, so use it only with the one that it came
// from.
pub type Ref = objects.Ref

pub type Options = options.Options
pub type Age = options.Age
pub type Capacity = lookup.Capacity
pub type SampleInterval = site_queue.SampleInterval

pub type Report = report.Report
pub type SiteReport = report.SiteReport
pub type Standing = site_queue.Standing

pub type Problem = problem.Problem

// A place in your program that makes strings, such as one field of a template. Use it only with the
// collector that it came from.
pub type Site { id: SiteId }

pub Site is Equal

pub type Collector { objects: Objects, bodies: Bodies, sharing: Sharing }
  // Each string's bytes are there, no two overlap unless they share a frozen body, and nothing but
  // a string keeps a body alive.
  claim @bodies.serves(@objects.places()) and @bodies.is_settled()

  // Each record has its own fields, and each object's count is the roots and fields that hold it.
  claim @objects.is_laid_out() and @objects.counts_its_holders()

  // What a paused search has compared is still equal.
  claim @sharing.can_resume(@objects, @bodies)

  // A string that's too young is never compared, and its body is never one that others are
  // compared with.
  claim @sharing.keeps_young_out(@objects, @bodies)

  // No part is empty.
  claim every slot: Slot {
    if @objects.is_part_at(slot) {
      @objects.text_at(@bodies, slot) is some(text) and text.size > 0
    }
  }

  claim every pub method { @sharing.options == old @sharing.options }

  // Only these calls change what a Ref reads, and each says how. Sharing never does.
  claim every pub method except [
    new_string,
    new_message,
    new_copy,
    splice,
    append,
    set_text,
    collect,
  ] {
    every ref: Ref {
      @text_of(ref) == (old self).text_of(ref) and @age_of(ref) == (old self).age_of(ref)
    }
  }

  claim every pub method except [new_message, new_copy, splice, append, set_text, collect] {
    every ref: Ref { @has_same_parts(old self, ref) }
  }

  // Only copying has a string share a body that hasn't been examined.
  claim every pub method except [new_copy] { @has_copied_nothing(old self) }

  // Only the calls that have a budget look for duplicates.
  claim every pub method except [collect, deduplicate] { @bytes_read() == (old self).bytes_read() }

  // Only these calls change a field, and only `release` lets go of a root.
  claim every pub method except [new_record, set_field, collect] {
    every record: Ref {
      every index: Int {
        @field_of(record, index) == (old self).field_of(record, index)
      }
    }
  }

  claim every pub method except [release] {
    every ref: Ref {
      if (old self).is_kept(ref) { @is_kept(ref) }
    }
  }

  // Only a collection frees an object, and its Ref then never leads to another.
  claim every pub method except [collect] {
    every ref: Ref {
      if (old self).is_alive(ref) { @is_alive(ref) }
    }
  }

  claim every pub method {
    every ref: Ref {
      if (old self).is_collected(ref) { @is_collected(ref) and not @is_alive(ref) }
    }
  }

  // A call that's refused changes no text, and makes no object.
  claim every pub method except [collect, deduplicate] {
    every ref: Ref {
      if fails {
        @text_of(ref) == (old self).text_of(ref)
          and @has_same_parts(old self, ref)
          and @is_alive(ref) == (old self).is_alive(ref)
      }
    }
  }

pub fn Collector.new(options: Options = Options {}) -> Collector {
  claim result.sharing.options == options and every ref: Ref { result.is_unused(ref) }

  Collector { objects: Objects.new(), bodies: Bodies.new(), sharing: Sharing.new(options) }
}

// Returns the site that has this name, which is added if it's new. Sites last as long as the
// collector.
pub fn Collector.site(edit self, name: Str) -> Site fails Problem {
  Site { id: @sharing.sites.id_of(name) }
}

fn Collector.knows(self, site: Site) -> Bool { site.id < @sharing.sites.states.size }

// Makes a string. Like any object, it lasts until a collection finds that no root leads to it.
pub fn Collector.new_string(edit self, site: Site, text: Str) -> Ref fails Problem {
  claim if succeeds {
    (old self).is_unused(result)
      and @text_of(result) == text.bytes
      and @keeps_others(old self, result)
  }

  claim if succeeds { @age_of(result) == 0 }

  if not @knows(site) { fail :unknown_site }
  if not @bodies.has_room() { fail :full }
  proof held_is_alive(@objects)
  string = @objects.add_text(edit @bodies, site.id, text)
  @sharing.note_made(slot_in(string))
  string
}

// Borrows a string's UTF-8 bytes, in constant time.
pub fn Collector.bytes(self, string: Ref) -> [u8] fails Problem {
  claim if succeeds { @text_of(string) == result } else { @text_of(string) is none }

  @bodies.bytes(@place_of(string))
}

// Borrows a string's text, in constant time.
pub fn Collector.text(self, string: Ref) -> Str fails Problem {
  claim if succeeds { @text_of(string) == result.bytes } else { @text_of(string) is none }

  @bodies.text(@place_of(string))
}

// Says whether two strings' bytes are in the same memory.
pub fn Collector.shares_body(self, a: Ref, b: Ref) -> Bool fails Problem {
  claim if succeeds and result { @text_of(a) == @text_of(b) }
  claim if succeeds and result and a != b {
    @age_of(a) >= @sharing.options.min_age or (@is_copied(a) and @age_of(a) == @age_of(b))
  }

  proof if @text_of(a) is not none and @text_of(b) is not none {
    only_frozen_is_shared(@bodies, @objects.places(), slot_in(a), slot_in(b))
  }

  @place_of(a).is_same_memory(@place_of(b))
}

fn Collector.place_of(self, string: Ref) -> Place fails Problem {
  @objects.place(@objects.string_slot(string))
}

// Replaces the bytes from `start` up to `end` with `text`. Neither may be inside a character. Like
// `append` and `set_text`, it takes a string or a message.
//
// A string stops sharing its body, and its age starts again. In a message, that only goes for
// what's left of a part that `start` or `end` is strictly inside, and `text` becomes a new part.
pub fn Collector.splice(edit self, string: Ref, start: Int, end: Int, text: Str) fails Problem {
  claim if (old self).whole_text_of(string) is some(was) and 0 <= start <= end <= was.size {
    if succeeds {
      @has_edited(old self, string, start, end, text)
    } else if fails :full {
      not (old self).has_room_to_edit(string)
    } else {
      splits_character(was, start, end)
    }
  } else {
    fails
  }

  // Editing one string or message never changes another.
  claim @keeps_others(old self, string)

  slot = @objects.text_slot(string)
  if not @objects.is_string(slot) { return @splice_message(string, start, end, text) }
  @splice_string(string, start, end, text)
}

inline fn Collector.splice_string(edit self, string: Ref, start: Int, end: Int, text: Str)
    fails Problem {
  spec was = (old self).bytes_at(slot_in(string))

  proved require @text_of(string) is not none
  claim if not 0 <= start <= end <= was.size {
    fails
  } else if succeeds {
    @text_of(string) == was[..start] + text.bytes + was[end..] and @age_of(string) == 0
  } else if fails :full {
    not (old @bodies).has_room()
  } else {
    splits_character(was, start, end)
  }

  claim if fails { identical(self, old self) }
  claim @objects.has_same_refs(old @objects) and @objects.has_same_fields(old @objects)
  claim @keeps_others(old self, string) and @bytes_read() == (old self).bytes_read()

  slot = slot_in(string)
  place = @objects.place(slot)
  check_range(@bodies.bytes(place), start, end)
  if not @bodies.has_room() { fail :full }

  site = @objects.site(slot, @bodies.chunks)
  spec before = self
  edited = @bodies.splice(place, start, end, text)
  proof others_are_kept(before.bodies, @bodies, @objects.places(), slot, edited)
  @objects.set_place(slot, edited, site)
  @sharing.note_edited(slot)
  proof sharing.can_still_resume(
    before.sharing, @sharing, before.objects, @objects, before.bodies, @bodies, slot,
  )
  prove every other: Slot { other == slot or @is_untouched(before, other) }
  proof parts_are_apart(before.objects)
}

inline fn check_range(utf8: [u8], start: Int, end: Int) fails Problem {
  if not 0 <= start <= end <= utf8.size { fail :out_of_range }
  if is_inside_character(utf8, start) or is_inside_character(utf8, end) { fail :splits_character }
}

fn is_inside_character(utf8: [u8], at: Size) -> Bool { utf8.get(at) is some(0x80..=0xbf) }

pub fn Collector.append(edit self, string: Ref, text: Str) fails Problem {
  claim if succeeds and (old self).whole_text_of(string) is some(was) {
    @whole_text_of(string) == was + text.bytes
      and @has_edited(old self, string, was.size, was.size, text)
  }

  claim @keeps_others(old self, string)

  slot = @objects.text_slot(string)
  if not @objects.is_string(slot) { return @append_to_message(string, text) }
  size = @size_at(slot)
  @splice_string(string, size, size, text)
}

pub fn Collector.set_text(edit self, string: Ref, text: Str) fails Problem {
  claim if succeeds {
    @whole_text_of(string) == text.bytes
      and (old self).whole_text_of(string) is some(was)
      and @has_edited(old self, string, 0, was.size, text)
  }

  claim @keeps_others(old self, string)

  @splice(string, 0, @size(string), text)
}

// Makes a record, which keeps the objects in its fields alive for as long as it's alive itself.
pub fn Collector.new_record(edit self, fields: [Ref]) -> Ref fails Problem {
  claim if succeeds { (old self).is_unused(result) and @is_alive(result) }
  claim every record: Ref {
    every index: Int {
      @field_of(record, index)
        == if succeeds and record == result {
          fields.get(index)
        } else {
          (old self).field_of(record, index)
        }
    }
  }

  proof vacant_slot_is_served(@bodies, @objects.places())
  proof held_is_alive(@objects)
  @objects.add_record(fields)
}

// Makes a record whose fields are all none.
pub fn Collector.new_empty_record(edit self, field_count: Size) -> Ref fails Problem {
  claim if succeeds { (old self).is_unused(result) and @is_alive(result) }

  proof vacant_slot_is_served(@bodies, @objects.places())
  proof held_is_alive(@objects)
  @objects.add_empty_record(field_count)
}

pub fn Collector.field_count(self, record: Ref) -> Size fails Problem {
  @objects.field_count(record)
}

pub fn Collector.field(self, record: Ref, index: Int) -> Ref? fails Problem {
  claim if succeeds { result == @field_of(record, index) }

  @objects.field(record, index)
}

pub fn Collector.set_field(edit self, record: Ref, index: Int, value: Ref?) fails Problem {
  claim every other: Ref {
    every at: Int {
      @field_of(other, at)
        == if succeeds and other == record and at == index {
          value
        } else {
          (old self).field_of(other, at)
        }
    }
  }

  @objects.set_field(record, index, value)
}

// Makes an object a root, until it has been released as often as it was kept.
pub fn Collector.keep(edit self, object: Ref) fails Problem {
  claim if (old self).is_alive(object) { succeeds and @is_kept(object) } else { fails :collected }

  @objects.keep(object)
}

pub fn Collector.release(edit self, object: Ref) fails Problem {
  claim every other: Ref {
    other == object or @is_kept(other) == (old self).is_kept(other)
  }

  @objects.release(object)
}

// Returns false once a collection has freed the object.
pub fn Collector.is_alive(self, object: Ref) -> Bool { @objects.is_alive(object) }

// Frees every object that no root leads to, and then deduplicates within the options' budget.
// It compacts the bodies if much of their memory is wasted. No object is freed at any other time.
// Returns the work that it spent on deduplicating.
pub fn Collector.collect(edit self) -> ignorable Size {
  claim @bytes_read() - (old self).bytes_read() <= result <= old @sharing.options.budget

  claim every ref: Ref { @age_of(ref) == (old self).age_of(ref) + 1 }

  // Nothing that a root leads to is freed.
  claim @objects.keeps_links(old @objects)
  claim every path: List<Ref> {
    if (old @objects).is_path_from_root(path) { @is_alive(path[path.size - 1]) }
  } by {
    path_survives(old @objects, @objects, path)
  }

  // Whatever it frees, shares or moves, each string or message that survives reads as it did.
  claim every ref: Ref {
    if @is_alive(ref) {
      (old self).is_alive(ref)
        and @text_of(ref) == (old self).text_of(ref)
        and @has_same_parts(old self, ref)
    } else {
      @is_collected(ref) or not (old self).is_alive(ref)
    }
  }

  // It only gets at bytes to copy them, or by the two calls that rule out young strings.
  claim never uses Bodies.bytes except [Ages.bytes_to_compare, matcher.body_to_compare]
  claim never uses Bodies.text
  claim never uses Chunks.bytes except [Bodies.bytes]
  claim never uses Chunks.text except [Bodies.seal, Bodies.move]

  spec (start, before) = (self, @objects)
  changes = @objects.collect(edit @bodies)
  @sharing.age_survivors(changes, @objects, edit @bodies)
  @sharing.repack_deserted(edit @objects, edit @bodies)
  work = @deduplicate(@sharing.options.budget)
  if @bodies.is_worth_compacting(@objects.slot_count()) { @objects.compact_strings(edit @bodies) }
  proof links_are_kept(before, @objects)
  proof survivors_keep_their_parts(start, self)
  work
}

// Works on the queued strings between collections, as a program might when it's idle. Returns the
// work that it spent, which is less than the budget only if there's nothing more to do. New strings
// can use the memory once a chunk of it has been emptied or compacted.
pub fn Collector.deduplicate(edit self, budget: Size) -> ignorable Size {
  claim @bytes_read() - (old self).bytes_read() <= result <= budget
  claim @objects.has_same_refs(old @objects) and @objects.has_same_fields(old @objects)
  claim every slot: Slot {
    @objects.text_at(@bodies, slot) == (old @objects).text_at(old @bodies, slot)
      and sharing.is_not_newly_copied(slot, @objects, @bodies, old @objects, old @bodies)
  }

  var left = budget
  @sharing.examine(edit @objects, edit @bodies, edit left)
  budget - left
}

// Says what sharing is saving now, and what each site has cost. It visits every string.
pub fn Collector.report(self) -> Report { report.make(@objects, @bodies, @sharing) }

// The rest is the words that the claims above are written in.

// What a Ref reads, which is none unless it's a live string.
pub spec fn Collector.text_of(self, ref: Ref) -> [u8]? {
  if @is_alive(ref) { @objects.text_at(@bodies, slot_in(ref)) } else { none }
}

// Says whether a string's body has been shared with a copy, and hasn't been examined since.
pub spec fn Collector.is_copied(self, string: Ref) -> Bool {
  @is_alive(string) and @objects.copied_body_at(@bodies, slot_in(string)) is not none
}

pub spec fn Collector.has_copied_nothing(self, before: Collector) -> Bool {
  every ref: Ref {
    if @is_copied(ref) { before.is_copied(ref) }
  }
}

// How many collections a live string has survived since it was made or last edited. A copy starts
// out as old as its original.
pub spec fn Collector.age_of(self, string: Ref) -> Int { @sharing.ages.age_of(slot_in(string)) }

// All the bytes that have been hashed, compared or read for a guess.
pub spec fn Collector.bytes_read(self) -> Int { @sharing.matcher.bytes_read() }

// Is none if the field is empty, or there's no such field.
pub spec fn Collector.field_of(self, record: Ref, index: Int) -> Ref? {
  @objects.field_of(record, index)
}

pub spec fn Collector.is_kept(self, ref: Ref) -> Bool { @objects.is_kept(ref) }

pub spec fn Collector.is_collected(self, ref: Ref) -> Bool { @objects.is_collected(ref) }

// Says whether a Ref is unlike that of any object that's alive or has been collected.
pub spec fn Collector.is_unused(self, ref: Ref) -> Bool {
  not @is_alive(ref) and not @is_collected(ref)
}

// Says whether a string or a message reads as it did with `text` in place of a range. A string's
// age has started again, and a message's parts outside the range are as they were.
pub spec fn Collector.has_edited(
  self,
  before: Collector,
  ref: Ref,
  start: Int,
  end: Int,
  text: Str,
) -> Bool {
  was = before.whole_text_of(ref) else return false
  0 <= start <= end <= was.size
    and @whole_text_of(ref) == was[..start] + text.bytes + was[end..]
    and @is_message(ref) == before.is_message(ref)
    and if before.is_message(ref) {
      @keeps_parts_outside(before, slot_in(ref), start, end)
    } else {
      @age_of(ref) == 0
    }
}

pub spec fn Collector.has_room_to_edit(self, ref: Ref) -> Bool {
  if @is_message(ref) { @has_room_for_parts(max_new_parts) } else { @bodies.has_room() }
}

pub spec fn splits_character(utf8: [u8], start: Int, end: Int) -> Bool {
  utf8.get(start) is some(0x80..=0xbf) or utf8.get(end) is some(0x80..=0xbf)
}

// Says whether all the strings and messages but one read as they did, and are as old as they were.
pub spec fn Collector.keeps_others(self, before: Collector, string: Ref) -> Bool {
  every other: Ref {
    if other != string {
      @text_of(other) == before.text_of(other)
        and (@text_of(other) is none or @age_of(other) == before.age_of(other))
        and @has_same_parts(before, other)
        and every slot in before.parts_of(other) { @is_untouched(before, slot) }
    }
  }
}
