// Ages the strings that survive a collection, in cohorts, and hands on those that have come of age.

part of sharing

// The objects that were made or edited between two collections, and not edited or freed since.
type Cohort { collections_before: Size, groups: List<Group> }
  claim id_sets.is_ascending(@groups)

// Call this once in each collection, after the sweep.
pub fn Sharing.age_survivors(edit self, changes: Changes, objects: Objects, edit bodies: Bodies) {
  proved require bodies.serves(objects.places()), @can_resume_if_alive(objects, bodies)
  proved require @keeps_young_out_after(objects, bodies, changes.made, changes.freed)
  proved require id_sets.is_ascending(changes.freed), every slot: Slot { not objects.is_new(slot) }
  claim @can_resume(objects, bodies) and has_only_shared(objects, bodies, objects, old bodies)
  claim @keeps_young_out(objects, bodies)
  claim every slot: Slot {
    @ages.age_of(slot) == (old @ages).age_of(slot) + 1 and not @edited.has(slot)
  }

  spec before = bodies
  @matcher.forget_dead(edit bodies)
  proof all_are_kept(before, bodies, objects.places())
  if @paused is some(job) and not objects.is_string(job.slot) { @abandon() }

  spec edited = @edited
  for done, group in changes.made {
    invariant every slot: Slot {
      @edited.has(slot) == (edited.has(slot) or id_sets.any_has(changes.made[..done], slot))
    }

    @edited.add_group(group)
  }

  written = @edited.drain()
  @withdraw(written, objects, bodies.chunks)
  @cohorts.push(Cohort { collections_before: @ages.collections, groups: written })
  @withdraw(changes.freed, objects, bodies.chunks)
  @cohorts.retain(cohort => not cohort.groups.is_empty())

  prove every slot: Slot { not @is_misfiled(slot) }

  @ages.count_collection()
  if @cohorts.first() is some(oldest)
      and @ages.collections - oldest.collections_before >= @options.min_age {
    @enqueue(@cohorts.remove(0).groups, objects, edit bodies)
  }
}

// Takes slots out of the cohorts and the queues.
fn Sharing.withdraw(edit self, groups: [Group], objects: Objects, chunks: Chunks) {
  proved require id_sets.is_ascending(groups)
  claim every slot: Slot {
    if @is_misfiled(slot) {
      (old self).is_misfiled(slot) and not id_sets.any_has(groups, slot)
    }
  }

  claim every slot: Slot {
    @queued.has(slot) == ((old @queued).has(slot) and not id_sets.any_has(groups, slot))
  }

  if groups.is_empty() { return }
  spec before = self
  for done, edit cohort in @cohorts {
    invariant every i in 0..done {
      @cohorts[i].collections_before == before.cohorts[i].collections_before and every slot: Slot {
        if id_sets.any_has(@cohorts[i].groups, slot) {
          id_sets.any_has(before.cohorts[i].groups, slot) and not id_sets.any_has(groups, slot)
        }
      }
    }

    id_sets.subtract(edit cohort.groups, groups)
  }

  for group in groups { @leave_queues(group, objects, chunks) }
  @sites.purge_if_due()
}
