// Cleans up after the strings that have left the sites' queues.
//
// A string that's taken from a queue leaves spare capacity. One that's withdrawn, because it was
// edited or freed, leaves a stale entry too. Stale entries are skipped when they're reached, so
// cleaning changes no answer. It has two jobs, which fall due at different times:
//
// - A purge keeps `Withdrawn` small, and the queues quick, since they're checked against it unless
//   it's empty. The sites all share it, so a purge drops the stale fresh entries of every site, and
//   then clears it. That's due after enough withdrawals, and gives back none of a queue's memory.
// - Shrinking keeps one site's memory in proportion to its waiting strings. It drops all of that
//   site's stale entries, fresh or passed over, and gives back the spare capacity. That's due once
//   half of its strings have left in either way, and doesn't clear `Withdrawn`.

part of sites

// A purge waits until it would visit about this many entries for each string that was withdrawn.
const visits_per_withdrawal = 8

// Call this with the queued strings that have been edited or freed.
pub inline fn Sites.withdraw(edit self, group: Group, site_of: fn(Slot) -> SiteId) {
  @withdrawn.add_group(group)
  group.each(slot => @count_departures(site_of(slot), 1))
}

// Call this after a collection's withdrawals. A purge visits what the last one left, and what has
// been queued since. Only the sites that are in line have fresh strings.
pub fn Sites.purge_if_due(edit self) {
  if @withdrawn.count * visits_per_withdrawal <= @left_by_purge { return }
  @left_by_purge = 0
  if @current is some(turn) { @purge(turn.site) }
  for index in 0..@line.size { @purge(@line.unordered()[index].site) }
  @withdrawn.clear()
}

fn Sites.purge(edit self, id: SiteId) {
  @left_by_purge += 1 + @states[id].queue.drop_stale_fresh(edit @withdrawn)
}

inline fn Sites.count_departures(edit self, id: SiteId, count: Size) {
  if @states[id].queue.count_departures(count) { @to_shrink.push(id) }
}

// Call this after examining. A queue may have filled up again since it was listed.
pub fn Sites.shrink_if_due(edit self, roster: Roster) {
  while @to_shrink.pop() is some(id) {
    edit queue = @states[id].queue
    if queue.is_worth_shrinking() { queue.shrink(edit @withdrawn, roster, edit @spare) }
  }
}
