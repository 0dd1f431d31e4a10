// What follows the # in a link to a made stall. It holds no par and no solution, so it can't lie
// about them. Links that have been sent depend on this layout.
import codec
import ./design { Design }
import ./made { Title }

const prefix = "stall="

pub data Shared { title: Title, design: Design }

// Hex has no punctuation for a chat app to drop or to take for markup.
pub fn write(shared: Shared) -> Text {
  // With its #, that's at most 500 characters.
  claim result.size < 500

  prefix + codec.hex(bytes_of(shared))
}

fn bytes_of(shared: Shared) -> List<u8> {
  var bytes: List<u8> = [u8(shared.title.size)]
  bytes.extend(shared.title)
  bytes.append(shared.design.bytes())
  bytes
}

// This includes one that's cut off within the prefix.
pub fn is_for_a_stall(fragment: Str) -> Bool {
  not fragment.is_empty() and (fragment.starts_with(prefix) or prefix.starts_with(fragment))
}

// Gives none if it's cut short or breaks a limit.
pub fn parse(fragment: Str) -> Shared? {
  from_bytes(try codec.from_hex(try fragment.strip_prefix(prefix)))
}

fn from_bytes(bytes: [u8]) -> Shared? {
  title_end = 1 + Int(try bytes.first())
  if title_end > bytes.size { return none }
  title = try Title.of(try bytes[1..title_end].utf8())
  Shared { title, design: try Design.read(bytes[title_end..]) }
}

pub proof fn gives_back_what_was_shared(shared: Shared) {
  claim parse(write(shared)) == shared

  design.reads_back(shared.design)
}

pub proof fn is_refused_if_cut_short(shared: Shared, cut: Str) {
  claim if write(shared).starts_with(cut) and cut.size < write(shared).size { parse(cut) is none }

  if write(shared).starts_with(cut)
      and cut.size < write(shared).size
      and cut.strip_prefix(prefix) is some(digits)
      and codec.from_hex(digits) is some(bytes) {
    cut_hex_gives_cut_bytes(bytes_of(shared), digits)
    needs_every_byte(shared, bytes)
  }
}

proof fn cut_hex_gives_cut_bytes(whole: [u8], digits: [u8]) {
  require digits.is_prefix_of(codec.hex_of(whole).bytes)
  claim if digits.size % 2 == 0 { codec.hex_decoded(digits) == whole[..digits.size / 2] }

  codec.hex_round_trip(whole[..digits.size / 2])
}

// The sizes come before what they measure, so fewer bytes never add up.
proof fn needs_every_byte(shared: Shared, bytes: [u8]) {
  require bytes.is_prefix_of(bytes_of(shared)), bytes.size < bytes_of(shared).size
  claim from_bytes(bytes) is none
}
