// What a file has besides its names and its content.
import system { FileTime }

pub type Mode = Int where 0 <= it <= 0o7777
pub type OwnerId = Int where 0 <= it < 0xffff_ffff

pub data Attributes {
  mode: Mode,
  user: OwnerId,
  group: OwnerId,
  modified: FileTime,
  extended: List<Extended> = [],
}

pub data Extended { name: Text, value: List<u8> }
