// What has to stay true of the sharing from one call to the next.

part of sharing

// A search is only paused for a live string, and what it has compared is still equal.
pub spec fn Sharing.can_resume(self, objects: Objects, bodies: Bodies) -> Bool {
  job = @paused else return @matcher.is_idle()
  objects.text_at(bodies, job.slot) is some(text) and @matcher.can_resume(bodies, text)
}

// The same, but the string may just have been freed.
pub spec fn Sharing.can_resume_if_alive(self, objects: Objects, bodies: Bodies) -> Bool {
  job = @paused else return @matcher.is_idle()
  text = objects.text_at(bodies, job.slot) else return true
  @matcher.can_resume(bodies, text)
}

// Each object is still there, each string has the same text, and the store's counts are right.
pub spec fn has_only_shared(
  objects: Objects,
  bodies: Bodies,
  objects_before: Objects,
  bodies_before: Bodies,
) -> Bool {
  bodies.serves(objects.places())
    and bodies.is_settled() == bodies_before.is_settled()
    and objects.has_same_refs(objects_before)
    and every slot: Slot {
      objects.text_at(bodies, slot) == objects_before.text_at(bodies_before, slot)
    }
}
