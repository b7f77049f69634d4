// What has to stay true of the sharing from one call to the next.

part of sharing

// A search is only paused for a live string, and what it has compared is still equal.
pub spec fn Sharing.can_resume(self, objects: Objects, bodies: Bodies) -> Bool {
  job = @paused else return @matcher.is_idle()
  objects.text_at(bodies, job.slot) is some(text) and @matcher.can_resume(bodies, text)
}

// The same, but the string may just have been freed.
pub spec fn Sharing.can_resume_if_alive(self, objects: Objects, bodies: Bodies) -> Bool {
  job = @paused else return @matcher.is_idle()
  text = objects.text_at(bodies, job.slot) else return true
  @matcher.can_resume(bodies, text)
}

// Says whether a slot is in a cohort that's older than its string.
spec fn Sharing.is_misfiled(self, slot: Slot) -> Bool {
  any cohort in @cohorts {
    id_sets.any_has(cohort.groups, slot) and @ages.written_at(slot) > cohort.collections_before
  }
}

// Nothing that a search or a guess can reach is young.
pub spec fn Sharing.keeps_young_out(self, objects: Objects, bodies: Bodies) -> Bool {
  @keeps_young_out_after(objects, bodies, made: [], freed: [])
}

// The same, after a sweep whose changes haven't been taken in yet.
spec fn Sharing.keeps_young_out_after(
  self,
  objects: Objects,
  bodies: Bodies,
  made: [Group],
  freed: [Group],
) -> Bool {
  every slot: Slot {
    place = objects.string_at(slot)
    is_gone = id_sets.any_has(freed, slot)
    is_edited = @edited.has(slot)

    (not @queued.has(slot)
        or ((place is not none or is_gone) and (is_edited or @ages.is_old(slot))))
      and (not is_edited or not @queued.has(slot) or is_gone or not @ages.is_old(slot))
      and (not is_edited
        or not @queued.has(slot)
        or is_gone
        or place is some(:own(_) | :joined(_, _)))
      and (not @is_misfiled(slot)
        or is_edited
        or objects.is_new(slot)
        or id_sets.any_has(made, slot))
      and (@paused?.slot != slot or @ages.is_old(slot))
      and (not objects.is_sealed_at(bodies, slot) or @ages.is_old(slot))
      and if objects.copied_body_at(bodies, slot) is some(body) {
        @ages.written_at(slot) == @ages.body_written_at(body)
      }
  }
}

// Each object is still there, each string has the same text, and the store's counts are right.
pub spec fn has_only_shared(
  objects: Objects,
  bodies: Bodies,
  objects_before: Objects,
  bodies_before: Bodies,
) -> Bool {
  bodies.serves(objects.places())
    and bodies.is_settled() == bodies_before.is_settled()
    and objects.has_same_refs(objects_before)
    and (objects.has_same_fields(objects_before) or not objects_before.is_laid_out())
    and every slot: Slot {
      objects.text_at(bodies, slot) == objects_before.text_at(bodies_before, slot)
        and is_not_newly_copied(slot, objects, bodies, objects_before, bodies_before)
    }
}

pub spec fn is_not_newly_copied(
  slot: Slot,
  objects: Objects,
  bodies: Bodies,
  objects_before: Objects,
  bodies_before: Bodies,
) -> Bool {
  copied = objects.copied_body_at(bodies, slot)
  copied is none or copied == objects_before.copied_body_at(bodies_before, slot)
}

// No string has come to use a sealed body.
spec fn seals_no_string(
  objects: Objects,
  bodies: Bodies,
  objects_before: Objects,
  bodies_before: Bodies,
) -> Bool {
  every slot: Slot {
    objects_before.is_sealed_at(bodies_before, slot) or not objects.is_sealed_at(bodies, slot)
  }
}

// A string that wasn't sealed is where it was.
spec fn moves_only_sealed(
  objects: Objects,
  objects_before: Objects,
  bodies_before: Bodies,
) -> Bool {
  every slot: Slot {
    if not objects_before.is_sealed_at(bodies_before, slot) {
      objects.string_at(slot) == objects_before.string_at(slot)
    }
  }
}

spec fn seals_only(
  slot: Slot,
  objects: Objects,
  bodies: Bodies,
  objects_before: Objects,
  bodies_before: Bodies,
) -> Bool {
  objects.is_sealed_at(bodies, slot) and every other: Slot {
    other == slot or objects.has_same_string(bodies, objects_before, bodies_before, other)
  }
}

// One string has gone from a body to a sealed one, and the others are where they were.
spec fn has_followed(
  slot: Slot,
  objects: Objects,
  bodies: Bodies,
  objects_before: Objects,
  bodies_before: Bodies,
) -> Bool {
  seals_only(slot, objects, bodies, objects_before, bodies_before) and every other: Slot {
    other == slot or objects.string_at(other) == objects_before.string_at(other)
  }
}

// A new string may be of any age, so long as that's right for its body.
pub proof fn young_are_still_out(
  before: Sharing,
  after: Sharing,
  objects_before: Objects,
  objects: Objects,
  bodies_before: Bodies,
  bodies: Bodies,
  added: Slot,
) {
  require before.keeps_young_out(objects_before, bodies_before)
  require before.can_resume(objects_before, bodies_before), after.has_only_dated(before, added)
  require objects_before.string_at(added) is none, objects.is_new(added)
  require every slot: Slot {
    (objects.is_new(slot) or not objects_before.is_new(slot))
      and (slot == added or objects.keeps_string(bodies, objects_before, bodies_before, slot))
  }

  require after.ages.is_old(added) or not objects.is_sealed_at(bodies, added)
  require if objects.copied_body_at(bodies, added) is some(body) {
    after.ages.written_at(added) == after.ages.body_written_at(body)
  }

  claim after.keeps_young_out(objects, bodies)
}

// The queues and the cohorts are as they were, and so is every age but one.
spec fn Sharing.has_only_dated(self, before: Sharing, slot: Slot) -> Bool {
  identical(@queued, before.queued)
    and identical(@edited, before.edited)
    and identical(@cohorts, before.cohorts)
    and @paused == before.paused
    and @ages.min_age == before.ages.min_age
    and @ages.collections == before.ages.collections
    and (every other: Slot {
      other == slot or @ages.written_at(other) == before.ages.written_at(other)
    })
    and every body: BodyId {
      @ages.body_written_at(body) == before.ages.body_written_at(body)
    }
}

// Changing one string only ends a paused search if it was for that string.
pub proof fn can_still_resume(
  before: Sharing,
  after: Sharing,
  objects_before: Objects,
  objects: Objects,
  bodies_before: Bodies,
  bodies: Bodies,
  slot: Slot,
) {
  require before.can_resume(objects_before, bodies_before), bodies.seals_nothing(bodies_before)
  require every other: Slot {
    other == slot or objects.text_at(bodies, other) == objects_before.text_at(bodies_before, other)
  }

  require after.has_dropped_search(before, slot)
  claim after.can_resume(objects, bodies)
}

// Any paused search for that slot's string has been given up, and any other is as it was.
spec fn Sharing.has_dropped_search(self, before: Sharing, slot: Slot) -> Bool {
  if before.paused?.slot == slot {
    @paused is none and @matcher.is_idle()
  } else {
    @paused == before.paused and identical(@matcher, before.matcher)
  }
}
