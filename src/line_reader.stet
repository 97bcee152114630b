// Reads one pilot's lines. It never waits while the pilot has something to be sent, so a line
// that's too long is dropped a part at a time.
import shared_state
import server/listener
import ./club { SharedClub }

pub const max_line_size = 256

// What ended a wait for the next line.
pub type Input = line(List<u8>) | output_waiting | part_of_long_line | end_of_long_line

pub type LineReader { pilot: Text, is_in_long_line: Bool = false }

pub fn LineReader.new(pilot: Str) -> LineReader { LineReader { pilot } }

pub fn LineReader.next(edit self, edit connection: listener.Connection) -> Input {
  received = connection.read_line_or(
    max_line_size,
    club.output_signal(@pilot),
    () => shared_state.read(SharedClub, state => state.has_output(@pilot)),
  ) catch :too_long {
    // One byte is left, so that the listener treats this like any other half-typed command.
    connection.skip(connection.buffered().find_or_end('\n') - 1)
    @is_in_long_line = true
    return :part_of_long_line
  }

  line = received else return :output_waiting
  if not @is_in_long_line { return :line(line) }
  @is_in_long_line = false
  :end_of_long_line
}
