// A draft inherits its file's permissions, but only someone who may give files away can keep its
// owner. Being root doesn't settle that, so this looks at what the draft really got.
import file_details
import io
import unix { FileInfo }

// Says whether the file's owner might be unable to read it once `draft` has taken its place.
pub fn is_shut_out(path: Path, draft: io.File) -> Bool {
  owner = (file_details.metadata(path, follow: false) else fail io.error(path, :changed)).user
  saved = file_details.metadata_of(draft)
  saved.user != owner and ((saved.mode & 0o444) != 0o444 or acl_may_deny(draft, owner))
}

// Linux keeps an ACL as a 4-byte version, and then a tag, rights and an id for each entry.
const named_user = 2
const owning_group = 4
const named_group = 8
const right_to_read = 4

// The mode doesn't show these entries. There's no telling which groups `user` is in.
fn acl_may_deny(file: io.File, user: Int) -> Bool {
  acl = match FileInfo.get_attribute(file.handle, "system.posix_acl_access") {
    :ok(bytes) => bytes
    :failed(:missing | :unsupported) => return false
    :failed(reason) => fail file.error(reason)
  }

  for at in 4..acl.size by 8 {
    (some(tag), some(rights), some(id)) =
      (acl.le16(at), acl.le16(at + 2), acl.le32(at + 4)) else fail file.error(:invalid)

    may_apply = tag == owning_group or tag == named_group or (tag == named_user and id == user)
    if may_apply and (rights & right_to_read) == 0 { return true }
  }

  false
}
