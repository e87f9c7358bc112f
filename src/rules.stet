// The terms in which `group` states its claims. They're never compiled.

import ./folders { Folder }

pub spec fn lists(positions: [Size], position: Int) -> Bool {
  any listed in positions { listed == position }
}

pub spec fn is_filed(position: Int, folders: [Folder]) -> Bool {
  any folder in folders { lists(folder.members, position) }
}

pub spec fn is_ranked(folders: [Folder]) -> Bool {
  every i in 1..folders.size { folders[i - 1].score >= folders[i].score }
}
