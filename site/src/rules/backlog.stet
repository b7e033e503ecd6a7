// A tab's changes that may not have been saved, by their buildings' ids.

data Change<T> {
  // This is none if the building was removed.
  shown: T?,
  // What may be saved though no other tab has touched the building. That's the copy from before
  // each of this tab's steps, since a step can be taken while the last is still being saved.
  bases: List<T?>,
  // Another tab's copy has taken this change's place.
  is_dropped: Bool,
}

pub type Backlog<T> { changes: Map<Text, Change<T>> }

pub fn Backlog.new<T>() -> Backlog<T> { Backlog { changes: Map() } }

pub fn Backlog.ids<T>(self) -> List<Text> { @changes.keys() }

pub fn Backlog.is_all_dropped<T>(self) -> Bool {
  not @changes.is_empty() and @changes.all((_, change) => change.is_dropped)
}

pub fn Backlog.note<T: Copy + Owned>(edit self, id: Str, before: T?, after: T?) {
  earlier = @changes.get(id)?.bases else []
  @changes[id] = Change { shown: after, bases: earlier + [before], is_dropped: false }
}

// Takes in what's saved for a building. Returns true if that dropped this tab's entries.
pub fn Backlog.meet<T: Copy + Equal + Owned>(edit self, id: Str, saved: T?) -> Bool {
  // What another tab has saved wins. Otherwise this tab's change is kept.
  claim if old @changes.get(id) is some(was) {
    if was.bases.has(saved) {
      @changes.get(id)?.shown == was.shown and not result
    } else {
      @changes.get(id)?.shown == saved and result == not was.is_dropped
    }
  }

  claim every other: Text {
    other == id or @changes.get(other) == old @changes.get(other)
  }

  edit change = @changes.get(id) else return false
  is_overtaken = not change.bases.has(saved)
  change.bases = [saved]
  if not is_overtaken { return false }
  change.shown = saved
  not replace(edit change.is_dropped, true)
}

// The saved buildings, with these changes made to them.
pub fn Backlog.over<T: Copy>(self, take saved: Map<Text, T>) -> Map<Text, T> {
  for id, change in @changes {
    if change.shown is some(shown) { saved[id] = shown } else { _ = saved.swap_remove(id) }
  }

  saved
}
