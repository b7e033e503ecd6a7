import ./round

// Every screen draws this, since the round turns off the usual notice of a failed save.
pub view SaveWarning() {
  if round.has_save_failed {
    <p class="unsaved" role="alert">"This browser can’t save. Keep the page open."</p>
  }
}
