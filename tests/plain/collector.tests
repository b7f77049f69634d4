// The collector as it was before it was tuned, without its compaction. It traces the whole heap,
// and hashes every string that it examines. tests/same_as_plain.tests compares the two, so only
// change this when the package's answers are meant to change.

import dedup { Options, Problem, Report }

import ./bodies { Bodies, BodyId }
import ./objects { Objects, Slot, StringHeader }
import ./report
import ./sharing { Sharing }
import ./sites { SiteId }

pub type Ref = objects.Ref

pub type Site { id: SiteId }

pub Site is Equal

pub type Collector { objects: Objects, bodies: Bodies, sharing: Sharing }

pub fn Collector.new(options: Options = Options {}) -> Collector {
  Collector { objects: Objects.new(), bodies: Bodies.new(), sharing: Sharing.new(options) }
}

pub fn Collector.site(edit self, name: Str) -> Site fails Problem {
  Site { id: @sharing.sites.id_of(name) }
}

pub fn Collector.new_string(edit self, site: Site, text: Str) -> Ref fails Problem {
  if site.id >= @sharing.sites.states.size { fail :unknown_site }
  string = @objects.add_string(() => StringHeader { body: @bodies.add(text.bytes), site: site.id })
  @sharing.note_written(@objects.string_slot(string))
  string
}

pub fn Collector.bytes(self, string: Ref) -> [u8] fails Problem { @bodies.bytes(@body_of(string)) }

pub fn Collector.text(self, string: Ref) -> Str fails Problem {
  @bytes(string).utf8() else panic("an edit never splits a character")
}

pub fn Collector.shares_body(self, a: Ref, b: Ref) -> Bool fails Problem {
  @body_of(a) == @body_of(b)
}

fn Collector.body_of(self, string: Ref) -> BodyId fails Problem {
  @objects.header(@objects.string_slot(string)).body
}

pub fn Collector.new_message(edit self, site: Site, parts: [(Site, Text)]) -> Ref fails Problem {
  message = @objects.add_message(site.id)
  @objects.set_parts(message, @add_parts(parts))
  message
}

fn Collector.add_parts(edit self, parts: [(Site, Text)]) -> List<Slot> fails Problem {
  parts.filter(((_, text)) => text != "").map(((site, text)) => {
    string = @new_string(site, text)
    @objects.string_slot(string)
  })
}

fn Collector.text_at(self, slot: Slot) -> Text {
  @bodies.bytes(@objects.header(slot).body).utf8() else panic("an edit never splits a character")
}

pub fn Collector.parts(self, message: Ref) -> List<Text> fails Problem {
  @objects.message(message).parts.map(slot => @text_at(slot))
}

pub fn Collector.whole_text(self, object: Ref) -> Text fails Problem {
  if @objects.is_message(object) { @parts(object).join("") } else { @text(object) }
}

pub fn Collector.range(self, object: Ref, start: Int, end: Int) -> Text fails Problem {
  whole = @whole_text(object)
  if not 0 <= start <= end <= whole.size { fail :out_of_range }
  if is_inside_character(whole, start) or is_inside_character(whole, end) { fail :splits_character }
  whole[start..end]
}

fn Collector.splice_message(edit self, ref: Ref, start: Int, end: Int, text: Str) fails Problem {
  message = @objects.message(ref)
  var before = List<Slot>(), gone = List<Slot>(), after = List<Slot>(), part_start = 0
  var added: List<(Site, Text)> = [(Site { id: message.site }, text)]
  for slot in message.parts {
    (site, was) = (Site { id: @objects.header(slot).site }, @text_at(slot))
    part_end = part_start + was.size
    if part_start < start < part_end { added.insert(0, (site, was[..start - part_start])) }
    if part_start < end < part_end { added.push((site, was[end - part_start..])) }
    if part_end <= start {
      before.push(slot)
    } else if part_start >= end {
      after.push(slot)
    } else {
      gone.push(slot)
    }

    part_start = part_end
  }

  for slot in reverse gone {
    @bodies.remove_user(@objects.header(slot).body, @objects.header(slot).rank)
    @objects.remove_part(slot)
    @sharing.note_removed(slot)
  }

  @objects.set_parts(ref, before + @add_parts(added) + after)
}

pub fn Collector.splice(edit self, string: Ref, start: Int, end: Int, text: Str) fails Problem {
  _ = @range(string, start, end)
  if @objects.is_message(string) { return @splice_message(string, start, end, text) }

  slot = @objects.string_slot(string)
  edit header = @objects.header(slot)
  body = @bodies.splice(header.body, header.rank, start, end, text)
  header = StringHeader { body, site: header.site }
  @sharing.note_written(slot)
}

fn is_inside_character(utf8: [u8], at: Size) -> Bool { utf8.get(at) is some(0x80..=0xbf) }

pub fn Collector.append(edit self, string: Ref, text: Str) fails Problem {
  size = @whole_text(string).size
  @splice(string, size, size, text)
}

pub fn Collector.set_text(edit self, string: Ref, text: Str) fails Problem {
  @splice(string, 0, @whole_text(string).size, text)
}

pub fn Collector.new_copy(edit self, original: Ref) -> Ref fails Problem {
  if not @objects.is_message(original) { return @copy_string(@objects.string_slot(original)) }
  message = @objects.message(original)
  copied = @objects.add_message(message.site)
  parts = message.parts.map(slot => {
    string = @copy_string(slot)
    @objects.string_slot(string)
  })

  @objects.set_parts(copied, parts)
  copied
}

fn Collector.copy_string(edit self, original: Slot) -> Ref fails Problem {
  (body, site) = (@objects.header(original).body, @objects.header(original).site)
  if @bodies.size_of(body) == 0 { return @new_string(Site { id: site }, "") }
  rank = @bodies.add_user(body)
  string = @objects.add_string(() => StringHeader { body, site, rank })
  @sharing.note_written(@objects.string_slot(string))
  string
}

pub fn Collector.new_record(edit self, fields: [Ref]) -> Ref fails Problem {
  @objects.add_record(fields)
}

pub fn Collector.new_empty_record(edit self, field_count: Size) -> Ref fails Problem {
  @objects.add_empty_record(field_count)
}

pub fn Collector.field_count(self, record: Ref) -> Size fails Problem {
  @objects.field_count(record)
}

pub fn Collector.field(self, record: Ref, index: Int) -> Ref? fails Problem {
  @objects.field(record, index)
}

pub fn Collector.set_field(edit self, record: Ref, index: Int, value: Ref?) fails Problem {
  @objects.set_field(record, index, value)
}

pub fn Collector.keep(edit self, object: Ref) fails Problem { @objects.keep(object) }

pub fn Collector.release(edit self, object: Ref) fails Problem { @objects.release(object) }

pub fn Collector.is_alive(self, object: Ref) -> Bool { @objects.is_alive(object) }

pub fn Collector.collect(edit self) -> ignorable Size {
  @objects.collect((slot, header) => {
    @bodies.remove_user(header.body, header.rank)
    @sharing.note_freed(slot)
  })

  @sharing.matcher.forget_dead(@bodies)
  @sharing.age_survivors(edit @objects, edit @bodies)
  @deduplicate(@sharing.options.budget)
}

pub fn Collector.deduplicate(edit self, budget: Size) -> ignorable Size {
  var left = budget
  @sharing.examine(edit @objects, edit @bodies, edit left)
  budget - left
}

pub fn Collector.report(self) -> Report { report.make(@objects, @bodies, @sharing) }
