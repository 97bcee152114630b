// What a pilot has yet to be sent. Only the pilot's own task writes to the socket, so a slow client
// delays nobody else.

// A client that falls further behind than this is disconnected.
pub const max_outbox_size = 128 << 10

pub type Outbox {
  pub readonly text: Text = "",
  pub readonly is_last: Bool = false,  // The connection ends once this text is sent.
}

pub fn Outbox.new() -> Outbox { Outbox {} }

pub fn Outbox.add(edit self, lines: Str) {
  if @is_last { return }
  @is_last = @text.size + lines.size >= max_outbox_size
  @text.add(if @is_last { "You fell too far behind. Goodbye.\n" } else { "{lines}\n" })
}

pub fn Outbox.close(edit self) {
  @add("Goodbye.")
  @is_last = true
}

// An outbox that has ended stays so, since its last text may be slow to send.
pub fn Outbox.drain(edit self) -> Outbox { replace(edit self, Outbox { is_last: @is_last }) }

test "an outbox that overflows ends with a goodbye, and then stops growing" {
  var outbox = Outbox()
  line = "x".repeat(1023)
  for _ in 0..200 { outbox.add(line) }
  expect outbox.is_last
  expect outbox.text == "{line}\n".repeat(128) + "You fell too far behind. Goodbye.\n"
}
