// Reads keys, so that every page understands them in the same way.
import extra/term_ui as ui
import extra/tui { Key }

// Gives `handle` a capital as its small letter, and Ctrl-H as Backspace. It isn't given any other
// key that's held with Ctrl or Alt, and returns whether it took the key. Each handler that's asked
// costs a run of the view, so a page has few.
pub fn on_key(handle: fn(Key) -> Bool) {
  ui.intercept_keys(event => match event {
    :key(:char(letter), :plain) => handle(:char(letter.lower_ascii()))
    :key(key, :plain) => handle(key)
    :key(:char('h'), :ctrl) => handle(:backspace)  // Some terminals send it as this.
    else => false
  })
}
