// Some programs or releases in the order that they were added, with a quick test for each.

pub type IdStack { pub readonly ids: List<Int> = [], is_present: List<Bool> }

// The ids have to be less than `limit`.
pub fn IdStack.new(limit: Size) -> IdStack { IdStack { is_present: List.filled(limit, false) } }

pub fn IdStack.has(self, id: Int) -> Bool { @is_present[id] }

// An id that's already there keeps its place.
pub fn IdStack.add(edit self, id: Int) {
  if @is_present[id] { return }
  @is_present[id] = true
  @ids.push(id)
}

// Keeps just the first so many.
pub fn IdStack.truncate(edit self, count: Int) {
  for id in @ids[count..] { @is_present[id] = false }
  @ids.truncate(count)
}
