// The text of each saved room that couldn't be read, which is kept until it's dismissed.
import storage
import ./store

// Such a text stays under the room's own key until the next save, when the slot copies it here.
const latest_key = "{store.key}.unread"

// Any that were there before it are under this prefix and a number.
const earlier_prefix = "{latest_key}."

// The oldest comes first.
pub var texts = List<Text>()

live other_tabs = storage.watch(store.key, on.outside_change: store.catch_up())

// This has to come before each save, which would otherwise copy a new text over an earlier one.
pub fn gather() {
  if unread_in_slot() is some(text) and stored(latest_key) is some(earlier) and earlier != text {
    var number = 1
    while stored("{earlier_prefix}{number}") is not none { number += 1 }
    if Storage.set(:local, "{earlier_prefix}{number}", earlier) {
      _ = Storage.set(:local, latest_key, none)
    }
  }

  found = kept_keys().map(key => stored(key)) + [unread_in_slot()]
  @texts = []
  for it in found {
    if it is some(text) and not @texts.has(text) { @texts.push(text) }
  }
}

// `seen` has the texts that the person agreed to lose, since another may have turned up meanwhile.
pub fn erase(seen: [Text]) {
  store.catch_up()
  if unread_in_slot() is some(text) and seen.has(text) { store.save_afresh() }
  for key in kept_keys() {
    if stored(key) is some(text) and seen.has(text) { _ = Storage.set(:local, key, none) }
  }

  gather()
}

// After a save that failed, the slot has a room again, but storage still has the unread text.
fn unread_in_slot() -> Text? {
  text = try stored(store.key)
  if store.is_unreadable or @texts.has(text) { text } else { none }
}

fn kept_keys() -> List<Text> {
  Storage.keys(:local).filter(key => key.starts_with(earlier_prefix)) + [latest_key]
}

fn stored(key: Str) -> Text? { Storage.get(:local, key) }
