// Where the visits to the made-up buildings are saved, as shelf.stet is for her own. They're kept
// together, under the key "round". `current` is the true copy, and the slots only feed it.
import json { Json }
import storage
import ./rules/backlog { Backlog }
import ./rules/visit { Visit }
import ./street

data Saved {
  visits: Map<Text, Visit> = Map(),
  // This round replaced one that couldn't be read, and she hasn't dismissed the notice of that.
  has_loss_notice: Bool = false,
}

Saved is Json

// `on.drop` runs when another tab's save has taken the place of this one's unsaved entries.
pub helper made_up_shelf(on.drop) {
  // Earlier releases kept the round in the usual area. It stands in until this one has saved.
  live legacy = storage.slot("round", Saved {}, shows_notice: false)

  // Every save goes through this slot, since only its area outlasts a browser that's killed. The
  // usual notice of a failed save would cover the keypad, so the screen has its own.
  live writer = storage.slot("round", @legacy.value, area: :unsent, shows_notice: false)

  // After a failed save, the writer keeps its own copy, and stops following other tabs. This slot
  // never saves, so it always has what's really stored.
  live watcher =
    storage.slot("round", @legacy.value, area: :unsent, on.outside_change: yield_to_other_tabs())

  // This tab's changes since its last save that succeeded.
  var backlog = Backlog<Visit>()

  // While saves fail, the text stays unreadable, but `found` has the round that she began since.
  live is_unreadable = @writer.found is none and (@writer.is_unreadable or @legacy.is_unreadable)

  live stored_visits: Map<Text, Visit> = if @watcher.is_unreadable and @watcher.found is none {
    Map()
  } else {
    @watcher.value.visits
  }

  live current = if @is_unreadable {
    Saved { has_loss_notice: true }
  } else if @writer.has_failed {
    Saved {
      visits: @backlog.over(@stored_visits),
      has_loss_notice: @writer.value.has_loss_notice
        and (@watcher.found?.has_loss_notice else true),
    }
  } else {
    @writer.value
  }

  pub live all = @current.visits
  pub live has_loss_notice = @current.has_loss_notice
  pub live has_failed = @writer.has_failed and not @backlog.is_all_dropped()

  pub fn change(id: Str, make_change: pure fn(edit Visit)) {
    save(it => make_change(edit it.visits.get_or_insert(id, Visit())))
  }

  pub fn dismiss_loss_notice() { save(it => it.has_loss_notice = false) }

  pub fn clear() {
    @legacy.set(Saved {})
    save(it => it = Saved {})
  }

  // The writer's copy is only safe to change while it follows other tabs.
  fn save(make_change: pure fn(edit Saved)) {
    if @writer.has_failed { save_with_backlog(make_change) } else { save_in_place(make_change) }
  }

  fn save_in_place(make_change: pure fn(edit Saved)) {
    before = copy @current

    // Unreadable text is only set aside once she acts, since a later release's tab may be using it.
    if @is_unreadable { @writer.set(@current) }
    @writer.change(it => make_change(edit it))
    @backlog = Backlog()
    if @writer.has_failed { add_to_backlog(before, @writer.value) }
  }

  // Replaces the writer's stale copy with what's stored, under the changes that nobody overtook.
  fn save_with_backlog(make_change: pure fn(edit Saved)) {
    before = copy @current
    var after = copy before
    make_change(edit after)
    add_to_backlog(before, after)
    @writer.set(Saved { ..after, visits: @current.visits })
  }

  fn add_to_backlog(before: Saved, after: Saved) {
    for building in street.buildings {
      (was, now) = (copy before.visits.get(building.id), copy after.visits.get(building.id))
      if now != was { @backlog.note(building.id, was, now) }
    }

    // A tab that was frozen hasn't heard of other tabs' saves.
    @watcher.read_again()
    yield_to_other_tabs()
  }

  fn yield_to_other_tabs() {
    if not @writer.has_failed { return }
    for id in @backlog.ids() {
      if @backlog.meet(id, @stored_visits.get(id)) { on.drop() }
    }
  }
}
