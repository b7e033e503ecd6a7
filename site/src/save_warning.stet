import ./round

// Every screen draws this, since the round turns off the usual notice of a failed save.
// A toast would cover the keys, so these take room of their own.
pub view SaveWarning() {
  if round.has_loss_notice {
    <div class="lost" role="alert">
      <p>"The saved round couldn’t be read, so a fresh one has begun."</p>
      <button on.click={round.dismiss_loss_notice()}>"Dismiss"</button>
    </div>
  }
  if round.has_drop_notice {
    <div class="lost" role="alert">
      <p>"Another tab changed the same building, so this tab’s unsaved entries were dropped."</p>
      <button on.click={round.dismiss_drop_notice()}>"Dismiss"</button>
    </div>
  }
  if round.has_save_failed {
    <p class="unsaved" role="alert">"This browser can’t save. Keep the page open."</p>
  }
}
