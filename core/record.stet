// The records that a game pushes, which are also what a clip is made of.
//
// Each is a tag of one byte, the size of its body in four, and the body. Numbers are little-endian.

must not panic

// A reading of the game's clock, in microseconds. The limit leaves room to add a window to it.
pub type Time = Int where 0 <= it < 1 << 62

pub type Record =
  | create(object: u32)
  | set(object: u32, field: u16, value: [u8])
  | link(object: u32, field: u16, resource: u32)
  | remove(object: u32)
  | resource(resource: u32, contents: [u8])
  | end_frame(time: Time)

const create_tag = 1
const set_tag = 2
const link_tag = 3
const remove_tag = 4
const resource_tag = 5
const end_frame_tag = 6

pub const header_size = 5

// The size of each record, without its value or contents.
pub const create_size = 9
pub const set_size = 11
pub const link_size = 15
const remove_size = 9
pub const resource_size = 9
pub const end_frame_size = 13

pub const max_size = header_size + 0xffff_ffff

// Returns the whole size of the record that `bytes` begins with, once its header is there.
pub fn announced_size(bytes: [u8]) -> Size? {
  claim (result is none) == (bytes.size < header_size)
  claim if result is some(size) { header_size <= size <= max_size }

  header_size + Int(try bytes.le32(1))
}

// Returns none unless `bytes` is exactly one valid record.
pub fn decode(bytes: [u8]) -> Record? {
  claim if result is some(change) { change.size() == bytes.size <= max_size }

  if announced_size(bytes) != bytes.size or bytes.size < create_size { return none }
  number = bytes.load_le32(5)
  match bytes[0] {
    record.create_tag if bytes.size == create_size => :create(number)
    record.set_tag if bytes.size >= set_size => :set(number, bytes.load_le16(9), bytes[set_size..])
    record.link_tag if bytes.size == link_size =>
      :link(number, bytes.load_le16(9), bytes.load_le32(11))
    record.remove_tag if bytes.size == remove_size => :remove(number)
    record.resource_tag => :resource(number, bytes[resource_size..])
    record.end_frame_tag if bytes.size == end_frame_size =>
      :end_frame(try Time.of(bytes.load_le64(5)))
    else => none
  }
}

// Whether `bytes` is exactly one end of frame, even if its time is too large to be a Time.
pub fn ends_a_frame(bytes: [u8]) -> Bool {
  bytes.size == end_frame_size and announced_size(bytes) == bytes.size and bytes[0] == end_frame_tag
}

pub fn Record.size(self) -> Size {
  match self {
    :create(_) => create_size
    :set(_, _, value) => set_size + value.size
    :link(_, _, _) => link_size
    :remove(_) => remove_size
    :resource(_, contents) => resource_size + contents.size
    :end_frame(_) => end_frame_size
  }
}

pub fn Record.encode(self, edit out: [u8]) {
  require out.size == @size(), out.size <= max_size

  // What's written reads back as the same record.
  claim decode(out) == self

  out.store_le32(1, u32(out.size - header_size))
  match self {
    :create(object) => {
      out[0] = create_tag
      out.store_le32(5, object)
    }
    :set(object, field, value) => {
      out[0] = set_tag
      out.store_le32(5, object)
      out.store_le16(9, field)
      out[set_size..].copy_from(value)
    }
    :link(object, field, resource) => {
      out[0] = link_tag
      out.store_le32(5, object)
      out.store_le16(9, field)
      out.store_le32(11, resource)
    }
    :remove(object) => {
      out[0] = remove_tag
      out.store_le32(5, object)
    }
    :resource(resource, contents) => {
      out[0] = resource_tag
      out.store_le32(5, resource)
      out[resource_size..].copy_from(contents)
    }
    :end_frame(time) => {
      out[0] = end_frame_tag
      out.store_le64(5, u64(time))
    }
  }
}
