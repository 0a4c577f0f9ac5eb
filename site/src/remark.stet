// An answer to the last thing that the player did, which the prompt shows in place of its usual
// words.
import browser
import widgets/toasts

pub var text: Text? = none

pub fn say(words: Str) { @text = words }

pub fn clear() {
  repeat_in_toast.stop()
  @text = none
}

// Tells of something that the player didn't ask about, and so mustn't miss. The results have no
// prompt, and in some windows it may be out of sight.
pub fn announce(news: Str, has_prompt: Bool) {
  if not has_prompt { return toasts.show(news, duration: 10s) }
  say(news)
  if may_be_out_of_sight() { repeat_in_toast(news) }
}

// app.css lays the page out, so it's the one to say, by showing an empty element of index.html.
// A CSS variable would do as well, but would send every test of a link to Chromium.
fn may_be_out_of_sight() -> Bool {
  marker = document.get_element_by_id("cramped") else panic("index.html has the marker")
  window.get_computed_style(marker).get_property_value("display") != "none"
}

// Only a toast that has a button can be taken away, as this must be once the remark is out of date.
action repeat_in_toast(news: Str) {
  restart if running

  _ = await toasts.show_with_button(news, "OK")
}
