// What a person has yet to be sent.

// Someone who falls this far behind in reading is disconnected.
pub const max_size = 64 << 10
const farewell = "You fell too far behind. Goodbye.\n"

// If `is_last` is set, their connection ends after this text.
pub data Outbox { text: Text = "", is_last: Bool = false }

pub fn Outbox.add(edit self, text: Str) {
  if @is_last { return }
  @is_last = @text.size + text.size > max_size
  @text.add(if @is_last { farewell } else { text })
}

pub spec fn Outbox.is_told(self, before: Outbox, text: Str) -> Bool {
  is_full = before.text.size + text.size > max_size
  if before.is_last {
    self == before
  } else {
    @is_last == is_full and @text == before.text + if is_full { farewell } else { text }
  }
}
