const server = Account { user: 33, groups: [33, 50] }

fn may_read(owner: Int, group: Int, mode: Int, grants: [Grant] = []) -> Bool {
  Permissions { owner, group, mode, grants: copy grants }.allows(server, :read)
}

test "only the first of owner, group and others that fits counts" {
  expect may_read(33, 1, 0o400) and not may_read(33, 50, 0o044)
  expect may_read(1, 50, 0o040) and not may_read(1, 50, 0o404)
  expect may_read(1, 1, 0o004) and not may_read(1, 1, 0o773)
  expect Permissions { owner: 1, group: 1, mode: 0o711 }.allows(server, :search)
  expect Permissions { owner: 1, group: 1, mode: 0 }.allows(Account { user: 0, groups: [0] }, :read)
}

test "an access control list can grant or refuse, within its mask" {
  expect may_read(1, 1, 0o640, [:user(33, 4), :group(1, 0)])
  expect not may_read(1, 1, 0o610, [:user(33, 4), :group(1, 0)])
  expect not may_read(1, 50, 0o644, [:user(33, 0), :group(50, 4)])
  expect may_read(1, 33, 0o640, [:group(33, 0), :group(50, 4)])
  expect not may_read(1, 50, 0o644, [:user(7, 4), :group(50, 0)])
  expect may_read(1, 1, 0o644, [:user(7, 0), :group(1, 0)])
  expect may_read(1, 1, 0o604, [:user(33, 0), :group(1, 0)])  // Linux skips a list with no mask.
}

test "the attribute is read as Linux writes it, or not at all" {
  attribute: List<u8> = [2, 0, 0, 0, 2, 0, 4, 0, 33, 0, 0, 0, 4, 0, 5, 0, 255, 255, 255, 255]
  expect parse_grants(attribute, 9) == [:user(33, 4), :group(9, 5)]
  expect parse_grants(attribute[..each(0, 3, 5, 19)], 9) is none
}
