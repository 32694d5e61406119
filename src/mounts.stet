// Tells a folder's own file system from those that are mounted below it.
import file_details
import system { OpenFile }
import unix { FileInfo }

// Linux only gives a mount's `id` from 5.8 on.
pub type Mount { pub readonly device: Int, id: Int? }

pub fn Mount.of(opened: OpenFile) -> Mount {
  id: Int? = if FileInfo.id_of(opened) is :ok(identity) { identity.mount } else { none }
  Mount { device: file_details.metadata_of(opened).device, id }
}

// Ids come first, since a bind mount may have the same device, and a file in an overlay another.
pub fn Mount.has(self, opened: OpenFile) -> Bool {
  other = Mount.of(opened)
  if @id is none or other.id is none { @device == other.device } else { @id == other.id }
}
