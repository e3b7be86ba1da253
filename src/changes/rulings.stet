// Saves and removes what directors decide about matches.
part of state

pub fn State.add_ruling(edit self, id: Str, take ruling: Ruling) { @rulings.insert(id, ruling) }

pub fn State.remove_ruling(edit self, id: Str) {
  if not @rulings.has(id) { fail calls.not_found("That has already been undone.") }
  @rulings.remove(id)
}
