// Which present file each old entry has become. Both are given by their positions in their lists.

pub type Pairing { pub readonly file_of: List<Size?>, pub readonly entry_of: List<Size?> }
  // No entry has two files, and no file has two entries.
  claim every entry, partner in @file_of {
    if partner is some(file) { file < @entry_of.size and @entry_of[file] == entry }
  }
  claim every file, partner in @entry_of {
    if partner is some(entry) { entry < @file_of.size and @file_of[entry] == file }
  }

pub fn Pairing.new(entries: Size, files: Size) -> Pairing {
  Pairing { file_of: List<Size?>.filled(entries, none), entry_of: List<Size?>.filled(files, none) }
}

pub fn Pairing.are_free(self, entry: Size, file: Size) -> Bool {
  @file_of[entry] is none and @entry_of[file] is none
}

pub fn Pairing.add(edit self, entry: Size, file: Size) {
  require @are_free(entry, file)

  @file_of[entry] = file
  @entry_of[file] = entry
}

// Adds each of the other's pairs that's wanted, if its entry and its file are both free.
pub fn Pairing.adopt(edit self, other: Pairing, is_wanted: fn(Size, Size) -> Bool) {
  require other.file_of.size == @file_of.size, other.entry_of.size == @entry_of.size
  claim @extends(old self)
  claim every entry, partner in other.file_of {
    if partner is some(file) and (old self).are_free(entry, file) and is_wanted(entry, file) {
      @file_of[entry] == file
    } else {
      @file_of[entry] == (old @file_of)[entry]
    }
  }

  for entry, partner in other.file_of {
    if partner is some(file) and @are_free(entry, file) and is_wanted(entry, file) {
      @add(entry, file)
    }
  }
}

// Whether this has all of the earlier pairs.
pub spec fn Pairing.extends(self, earlier: Pairing) -> Bool {
  @file_of.size == earlier.file_of.size
    and @entry_of.size == earlier.entry_of.size
    and every entry, partner in earlier.file_of { partner is none or @file_of[entry] == partner }
}
