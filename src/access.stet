// Whether Linux lets the web server's account read a file or enter a folder. See acl(5).

pub data Account { user: Int, groups: List<Int> }

pub table Right | bit: Int {
  read          | 4
  search        | 1
}

// An entry of an access control list. The owner's, everyone else's and the mask are in the mode.
pub type Grant = user(id: Int, bits: Int) | group(id: Int, bits: Int)

pub data Permissions { owner: Int, group: Int, mode: Int, grants: List<Grant> = [] }

// If this is false, there's no need to read the file's list.
pub fn Permissions.consults_grants(self, account: Account) -> Bool {
  account.user != 0 and account.user != @owner and (@mode & 0o070) != 0
}

pub fn Permissions.allows(self, account: Account, right: Right) -> Bool {
  if account.user == 0 { return true }
  if account.user == @owner { return ((@mode >> 6) & right.bit) != 0 }
  masked = (@mode >> 3) & right.bit
  if @grants.is_empty() or not @consults_grants(account) {
    return if account.groups.has(@group) { masked != 0 } else { (@mode & right.bit) != 0 }
  }

  var is_in_a_group = false, group_bits = 0
  for grant in @grants {
    match grant {
      :user(id, bits) => if id == account.user { return (bits & masked) != 0 }
      :group(id, bits) => if account.groups.has(id) {
        is_in_a_group = true
        group_bits = group_bits | bits
      }
    }
  }

  if is_in_a_group { (group_bits & masked) != 0 } else { (@mode & right.bit) != 0 }
}

// Reads the attribute system.posix_acl_access, of a file whose group is `own_group`.
pub fn parse_grants(attribute: [u8], own_group: Int) -> List<Grant>? {
  if attribute.le32(0) != 2 { return none }
  var grants = List<Grant>()
  for entry in attribute[4..].chunks(8) {
    (bits, id) = (Int(try entry.le16(2)), Int(try entry.le32(4)))
    match try entry.le16(0) {
      0x02 => grants.push(:user(id, bits))
      0x04 => grants.push(:group(own_group, bits))
      0x08 => grants.push(:group(id, bits))
      0x01 | 0x10 | 0x20 => {}
      else => return none
    }
  }

  grants
}
