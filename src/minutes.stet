// The minutes: a numbered line for everything that has happened. Lines can only be added.
import server/store

data Entry { at: Moment, text: Text }

// Entries are numbered from 1.
pub type Minutes { entries: store.Table<Int, Entry> = store.Table() }
pub Minutes is store.Tables

pub fn Minutes.new() -> Minutes { Minutes {} }

pub fn Minutes.last_number(self) -> Size { @entries.size() }

pub fn Minutes.add(edit self, at: Moment, text: Str) {
  @entries.insert(@last_number() + 1, Entry { at, text })
}

// Whether every entry of `before`, from earlier in the same change, is still here as it was.
pub inline fn Minutes.keeps(self, before: Minutes) -> Bool {
  @entries.all_old_rows(before.entries, _ => false)
}

// The same, as a claim says it.
pub spec fn Minutes.extends(self, before: Minutes) -> Bool {
  every number: Int {
    if before.entries.row(number) is some(entry) { @entries.row(number) == entry }
  }
}

// Returns the first `limit` entries after entry `number`, each as its number, time and text.
pub fn Minutes.lines_after(self, number: Int, limit: Size) -> List<Text> {
  rows = @entries.all().after(number).limit(limit).to_list()
  rows.map(((key, entry)) => "{key} {entry.at} {entry.text}")
}
