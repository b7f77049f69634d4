import ./roster { Strings }

// Gives each site many strings, whose slot is the site's id.
fn sites_with_strings(names: [Str]) -> Sites {
  var sites = Sites.new(1)
  for name in names { sites.fill(name) }
  sites
}

fn Sites.fill(edit self, name: Str) {
  id = @id_of(name)
  for _ in 0..5000 { @push(id, id) }
}

// Examines some strings, and returns the bytes that were read for each site.
fn Sites.spend(edit self, count: Int, is_duplicate: [Bool], sizes: [Size]) -> List<Int> {
  var spent = List.filled(@states.size, 0), budget: Size = 1 << 30
  strings = Strings.new(0)  // These sites pass over nothing, so they never ask the roster.
  for _ in 0..count {
    id = @next(edit budget, strings.roster()) else panic("there are strings left")
    @count_work(sizes[id])
    @learn(is_duplicate[id], sizes[id])
    spent[id] += sizes[id]
  }

  spent
}

test "a name always gives the same site" {
  var sites = Sites.new(1)
  expect [sites.id_of("a"), sites.id_of("b"), sites.id_of("a")] == [0, 1, 0]
}

test "fruitless work gets a sixteenth as much of the budget, whatever the strings' sizes" {
  var sites = sites_with_strings(["unique", "duplicates"])
  spent = sites.spend(3000, [false, true], [each(200, 5000), 500])
  expect 14 * spent[0] < spent[1] < 18 * spent[0]
}

test "a site that comes late shares the budget, and doesn't take it over" {
  var sites = sites_with_strings(["early"])
  _ = sites.spend(2000, [true], [1000])
  sites.fill("late")
  spent = sites.spend(1000, [true, true], [1000, 1000])
  expect (spent[0] - spent[1]).abs() <= 2 * turn_length
}
