// A garbage collector for strings and the records that hold them.

pub module

import ./core/bodies { Bodies, BodyId }
import ./core/objects { Objects, StringHeader }
import ./core/problem

// Refers to a string or a record. Two Refs are equal only if they're the same object, whatever it
// holds. Nothing ties a Ref to its collector, so use it only with the one that it came from.
pub type Ref = objects.Ref

pub type Problem = problem.Problem

pub type Collector { objects: Objects, bodies: Bodies }

pub fn Collector.new() -> Collector { Collector { objects: Objects.new(), bodies: Bodies.new() } }

// Makes a string. Like any object, it lasts until a collection finds that no root leads to it.
pub fn Collector.new_string(edit self, text: Str) -> Ref fails Problem {
  @objects.add_string(() => StringHeader { body: @bodies.add(text) })
}

// Borrows a string's UTF-8 bytes, in constant time.
pub fn Collector.bytes(self, string: Ref) -> [u8] fails Problem { @bodies.bytes(@body_of(string)) }

// Borrows a string's text. This reads the whole string, so use `bytes` where those will do.
pub fn Collector.text(self, string: Ref) -> Str fails Problem {
  @bytes(string).utf8() else panic("an edit never splits a character")
}

fn Collector.body_of(self, string: Ref) -> BodyId fails Problem {
  @objects.header(@objects.string_slot(string)).body
}

// Replaces the bytes from `start` up to `end` with `text`. Neither may be inside a character.
pub fn Collector.splice(edit self, string: Ref, start: Int, end: Int, text: Str) fails Problem {
  slot = @objects.string_slot(string)
  edit header = @objects.header(slot)
  bytes = @bodies.bytes(header.body)
  if not 0 <= start <= end <= bytes.size { fail :out_of_range }
  if is_inside_character(bytes, start) or is_inside_character(bytes, end) { fail :splits_character }

  header.body = @bodies.splice(header.body, start, end, text)
}

fn is_inside_character(utf8: [u8], at: Size) -> Bool { utf8.get(at) is some(0x80..=0xbf) }

pub fn Collector.append(edit self, string: Ref, text: Str) fails Problem {
  size = @bytes(string).size
  @splice(string, size, size, text)
}

pub fn Collector.set_text(edit self, string: Ref, text: Str) fails Problem {
  @splice(string, 0, @bytes(string).size, text)
}

// Makes a record, which keeps the objects in its fields alive for as long as it's alive itself.
pub fn Collector.new_record(edit self, fields: [Ref]) -> Ref fails Problem {
  @objects.add_record(fields)
}

// Makes a record whose fields are all none.
pub fn Collector.new_empty_record(edit self, field_count: Size) -> Ref fails Problem {
  @objects.add_empty_record(field_count)
}

pub fn Collector.field_count(self, record: Ref) -> Size fails Problem {
  @objects.field_count(record)
}

pub fn Collector.field(self, record: Ref, index: Int) -> Ref? fails Problem {
  @objects.field(record, index)
}

pub fn Collector.set_field(edit self, record: Ref, index: Int, value: Ref?) fails Problem {
  @objects.set_field(record, index, value)
}

// Makes an object a root, until it has been released as often as it was kept.
pub fn Collector.keep(edit self, object: Ref) fails Problem { @objects.keep(object) }

pub fn Collector.release(edit self, object: Ref) fails Problem { @objects.release(object) }

// Returns false once a collection has freed the object.
pub fn Collector.is_alive(self, object: Ref) -> Bool { @objects.is_alive(object) }

// Frees every object that no root leads to. Nothing is freed at any other time.
pub fn Collector.collect(edit self) {
  @objects.collect((_, header) => @bodies.remove_user(header.body))
  if @bodies.is_worth_compacting() { @objects.renumber_bodies(@bodies.compact()) }
}
