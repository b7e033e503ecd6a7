// Where her own buildings are saved. After a failed save, `storage.records` keeps its own copies,
// and writes them at its next save, over whatever another tab has saved since. So until a save has
// succeeded, it's given nothing that hasn't been checked against the disk.
import json
import storage
import ./rules/backlog { Backlog }
import ./rules/book { Book }

// `on.drop` runs when another tab's save has taken the place of this one's unsaved entries.
pub helper shelf(on.drop) {
  live records = storage.records<Book>(
    "buildings",
    shows_notice: false,
    on.outside_change: if @records.has_failed { yield_to_other_tabs() },
  )

  var backlog = Backlog<Book>()
  live has_backlog = @records.has_failed or save_again.running

  pub live all = if @has_backlog { @backlog.over(@records.all) } else { @records.all }
  pub live is_loading = @records.is_loading
  pub live has_unreadable = @records.is_unavailable or not @records.unreadable.is_empty()
  pub live has_failed = @records.has_failed and not @backlog.is_all_dropped()

  // None removes the building.
  pub fn set(id: Str, book: Book?) {
    if @records.is_saved and not @has_backlog { @backlog = Backlog() }
    @backlog.note(id, @all.get(id), book)
    if @has_backlog { save_again() } else { write(id, book) }
  }

  pub fn change(id: Str, make_change: fn(edit Book)) {
    var book = @all.get(id) else return
    make_change(edit book)
    set(id, book)
  }

  fn write(id: Str, take book: Book?) {
    if book is some(kept) { @records.set(id, kept) } else { @records.remove(id) }
  }

  // This only reads, since she may be in the middle of her next step in the other tab.
  action yield_to_other_tabs() {
    restart if running

    _ = await meet_saved()
  }

  // Another tab's copy is written too, as nothing else makes the records forget their own.
  action save_again() {
    restart if running

    if not await meet_saved() { return }
    books = copy @all
    for id in @backlog.ids() { write(id, books.get(id)) }
  }

  // Returns false if what's saved can't be read, and so mustn't be written over.
  fn meet_saved() -> Bool {
    for id in @backlog.ids() {
      saved: Book? = match await Storage.get_file("buildings/{id}") {
        :found(file) => {
          text = await Files.read_text(file) else return false
          json.try_decode<Book>(text) else return false
        }
        :missing => none
        :failed(_) => return false
      }

      if @records.has_failed and @backlog.meet(id, saved) { await on.drop() }
    }

    true
  }
}
