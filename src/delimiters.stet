// The three bytes that an interchange's header chooses to divide its text (R3).

pub data Delimiters { element: u8, component: u8, terminator: u8 }

pub fn Delimiters.has(self, byte: u8) -> Bool {
  byte == @element or byte == @component or byte == @terminator
}

pub fn Delimiters.are_allowed(self) -> Bool {
  // P1, with the bytes given by their ASCII numbers.
  claim result
    == (@element != @component
      and @element != @terminator
      and @component != @terminator
      and (every byte in [@element, @component, @terminator] {
        not (65 <= byte <= 90 or 97 <= byte <= 122 or 48 <= byte <= 57 or byte == 32)
      })
      and (every byte in [@element, @component] { byte != 13 and byte != 10 }))

  all_differ = @element != @component and @element != @terminator and @component != @terminator
  all_differ and can_separate(@element) and can_separate(@component) and can_terminate(@terminator)
}

fn can_terminate(byte: u8) -> Bool { not (byte.is_letter() or byte.is_digit() or byte == ' ') }

fn can_separate(byte: u8) -> Bool { can_terminate(byte) and byte is not '\r' | '\n' }
